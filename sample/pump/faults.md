# Booster pump: fault codes

The display shows the latest fault. Hold **Reset** for three seconds to clear it.

## Codes

| Code | Meaning | What to do |
|-|-|-|
| E-01 | The pump ran dry | Check the supply, and then [prime the pump](care.md#priming). |
| E-02 | Low pressure at the outlet | Look for a leak, or a [blocked filter](care.md#replacing-the-filter). |
| E-07 | The motor is too hot | Let it cool for 20 minutes, and clear the fan cover. |
| E-12 | No signal from the sensor | Check its cable, and then [calibrate it](care.md#calibrating-the-pressure-sensor). |

## Noise

A rattle like gravel is cavitation, which means that the pump is starved of water. Make sure that the main valve is fully open.
