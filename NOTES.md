# Notes

## Open questions
1. Does a bracket have to hold the exact root? Today it holds the root of the equation as floats compute it, and is so narrow that rounding often leaves the exact root just outside. The first bracket in README.md's example misses it by 4e-17 V. The alternative is to widen each bracket by a bound on the rounding.
2. Should refining look for a second peak between the same scanned points? Today it climbs just one. With `--steps 5`, the example's sunny module at light currents of 6.7, 4, 2.4 and 3.8 A gives 306.873 W, where about 349 W is within the refined stretch. The report's last line allows for that. The alternative is to keep subdividing until that bound is negligible.
3. Should values near 1e308 be refused? Today a module with no shunt and no bypass diode, both written as 1e308, can overflow the power far from the answer, which leaves no answer. And if powers are near 1e308 W, the report's last line can say "inf W". The alternative is an upper limit on each column.
4. May a name have a line break? Today it's refused, so that stray quotes can never hide a module. A spreadsheet with a two-line label has to be edited first.

## Rules that must always hold
1. A module's voltage is a root of its single-diode equation, from inside a bracket that was shown to contain it, unless its bypass diode conducts. If no bracket is found, I'm told so, and get no answer.
2. No module's voltage is ever below minus its bypass drop.
3. Every point that I'm shown is on my string's curve: the modules share one current, their voltages add, and power is current times voltage.
4. Every peak of the scan is refined and compared, so a lesser peak never wins.
5. No scanned point beats the answer, and the report gives the resolution that was really scanned.
6. A mistake in my file is refused, with its line. No module is skipped, and no value is guessed.

## Other rules
- Of peaks with exactly equal power, the one at the lowest current wins.
- Either end of the scan can be a peak, and a run of equal powers counts as one. Such a run is a peak if the scan starts with it or rises to it, even if the scan rises again after it.
- A string with no light isn't an error. Its answer is 0 W at 0 A.
- A missing bracket at any scanned or refined current stops the run, even far from the answer.
- Figures are rounded to six significant digits, after all comparing is done. Brackets are shown in full.
- Column names ignore case. Blank lines, a byte-order mark and spaces around a cell are ignored. That includes no-break and other Unicode spaces, except outside a cell's quotes.
- Each row is one line, which ends in LF or CR LF. A cell with a line break is refused, even in quotes, since it can't be told from stray quotes that have joined two rows.
- The file has to be UTF-8.
- A file with no modules is refused, and only a file's first mistake is reported.
