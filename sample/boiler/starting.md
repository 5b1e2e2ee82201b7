# Boiler: starting and stopping

## Cold start

Check that the system pressure is between 1.0 and 1.5 bar. Open the main gas valve, switch on, and wait for the fan to purge the flue. The burner should light within a minute.

## Relief valve

The relief valve opens at 3 bar. If it drips at a lower pressure, lift its lever for a moment to flush the seat.

## Stopping for the summer

Shut the gas off, but leave the power on, so that the [pump](../pump/care.md) turns over once a day.
