# Who Covers the Town

Place fire stations and standby rules in a running county, and watch gaps in coverage open whenever
the nearest engines are already busy.

    stet build
    tmp/main
