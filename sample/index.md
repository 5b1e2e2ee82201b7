# Plant room manuals

These pages describe made-up equipment, so that there's something to search.

- [Booster pump: routine care](pump/care.md)
- [Booster pump: fault codes](pump/faults.md)
- [Boiler: starting and stopping](boiler/starting.md)

## Before any work

> **Warning:** Switch off at the isolator and lock it before you remove a cover. Pipes stay hot for an hour after the boiler stops.
