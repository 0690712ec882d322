// Drawing roads, and marking where calls arise.
part of app

pub type Paint = ground(Ground) | zone(Zone?)
pub type Palette = roads | calls

// While the pen is down, it paints each square that the cursor enters.
pub data Pen { palette: Palette, paint: Paint, is_down: Bool = false }

pub fn Palette.paints(self) -> List<Paint> {
  match self {
    :roads => Ground.all.map(ground => Paint.ground(ground))
    :calls => Zone.all.map(zone => Paint.zone(zone)) + [Paint.zone(none)]
  }
}

pub fn App.start_drawing(edit self, palette: Palette) {
  @use_pen(Pen { palette, paint: palette.paints()[0] })
}

pub fn App.use_pen(edit self, pen: Pen) {
  @mode = :drawing(pen)
  if not pen.is_down { return }
  match pen.paint {
    :ground(ground) => @county.set_ground(@cursor, ground)
    :zone(zone) => @county.set_zone(@cursor, zone)
  }
}
