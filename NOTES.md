# Notes

## Open questions
- **What is slow?** The spec gives no target. Here a response is slow if it takes over 10 minutes.
- **What if distance and overlap both play a part?** It counts as distance, since it would have been
  slow with every engine at home. A long volunteer turnout counts as distance too.
- **How many is a handful?** Up to nine engines and nine stations, so that each has one key and one
  character on the map.
- **Should a plan outlast the program?** The spec doesn't ask for files, so nothing is saved.

## Rules that always hold
1. A call gets the free, suitable engine with the shortest turnout and drive.
2. An engine serves one call at a time, and nothing takes it off that call before the work is done.
3. A response time is exactly its waiting, turnout and driving seconds added together.
4. No call is lost, and none waits while a suitable engine is free.
5. The report counts each slow response once, under distance or under overlap, and never blames
   overlap for a call that no engine could have reached in time.
6. The map shows a square as covered just when a call there now would be reached in time.
7. A standby move never takes an engine that its station's rule says to keep.
