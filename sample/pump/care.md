# Booster pump: routine care

Read [Before any work](../index.md#before-any-work) first. If the display shows a code, look it up in the [fault codes](faults.md).

## Priming

The pump must never run dry, because water cools its shaft seal.

1. Open the valve on the main supply.
1. Loosen the vent plug by *half a turn*.
1. When water comes out with no bubbles, tighten the plug to 12 Nm.

## Replacing the filter

Replace the filter every 2,000 hours, or sooner if the pressure across it rises above 0.5 bar.

1. Shut the main valve, and open the drain until the gauge reads zero.
1. Unscrew the bowl by hand.
   - Rinse it in clean water.
   - Fit a new seal if the old one is flat or cracked.
1. Push in the new cartridge, refit the bowl and [prime the pump](#priming).

## Calibrating the pressure sensor

Drain the pump so that the sensor is open to the air, and then enter these commands at the service port:

```
sensor zero --confirm
sensor span 10bar
```

The display should now read `0.0`. If it drifts, the sensor is worn out.
