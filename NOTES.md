# Notes

## Rules that must always hold
1. A module's voltage is a root of its single-diode equation, from inside a bracket that was shown to contain it, unless its bypass diode conducts. If no bracket is found, I'm told so, and get no answer.
2. No module's voltage is ever below minus its bypass drop.
3. Every point that I'm shown is on my string's curve: the modules share one current, their voltages add, and power is current times voltage. Where the voltage falls through my maximum between two neighboring currents, the point at exactly that voltage and the higher current counts as on the curve. That point is the crossing.
4. Every peak of the scan is refined and compared, so a lesser peak never wins and no scanned point beats the answer. The report gives the resolution that was really scanned.
5. Before rounding for display, the point within the limits breaks none of my limits. No scanned point or refined peak within them beats it, and nor does either end of the allowed currents.
6. I'm only told that no point is within the limits when neither the crossing nor any current that can be computed meets them. If my string passes through my maximum voltage within my other limits, I get an answer with at least that point's power.
7. A mistake in my file is refused, on the line where my editor shows it, counting notes and blank lines. No value is guessed and no module is skipped: every line below the header that could be a module's row is either counted or refused.
8. A note has no effect on any figure in my report.

## Other rules
- Either end of the scan can be a peak, and a run of equal powers counts as one. Such a run is a peak if the scan starts with it or rises to it, even if the scan rises again after it.
- A string with no light isn't an error. Its answer is 0 W at 0 A and 0 V, so `--min-voltage 0` holds it, and any higher minimum leaves no point.
- A missing bracket outside the limits stops the run too. That's exit 1, even if no point is within the limits.
- Figures are rounded to six significant digits, after all comparing is done. Brackets are shown in full.
- Column names ignore case. Blank lines, a byte-order mark and spaces around a cell are ignored. That includes no-break and other Unicode spaces, except outside a cell's quotes.
- The zero-width characters U+200B to U+200D and U+2060 count as spaces before a `#`, in a blank line and in a blank piece of a note.
- If a line has a stray line break, such as a lone CR, that's the mistake that's reported for it, unless bytes that aren't UTF-8 come first.
- A file with no modules is refused.
- Only the command line's first mistake is reported. A minimum voltage that isn't below the maximum names both options.
- A point is held by a limit if only rounding noise separates it from that limit. It's held by the limit that ends the allowed currents even where the curve is so steep that no current gives exactly that voltage.
