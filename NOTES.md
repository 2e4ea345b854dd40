# Notes

## Open questions about the spec
- **How long is a stem?** The spec records only year and thickness. A lane is taken to be 3 m long plus 1.25 m for each centimetre of thickness, and half a metre wide. A taller or bushier species would need more.
- **May a stem fall past the edge of the map?** Nothing is known about that ground, so it may not, until the grower says that it's open.
- **May a grower mark a young stem by hand?** The spec only forbids suggesting one. Marking one is refused too, as the safer reading.
- **How fine is the map?** A square is half a metre across and holds one stem. That suits running bamboo, and is too coarse for a tight clump.

## Rules that must always hold
1. No stem below the chosen age is ever suggested, marked or put in the cutting order.
2. A falling lane crosses only the places of stems that were cut earlier in the order.
3. Standing and harvested stems always add up to the mapped total.
4. A marked stem is left out of the order only if it has nowhere to fall.
5. Next year's plan has every stem that wasn't cut, just as it was mapped.
6. The printed map gives the same numbers and directions as the screen.
7. My map is never lost or overwritten without my being told.
