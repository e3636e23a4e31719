# Reviews

## 2027-01-06, at 755200b
One bug was found.

### Bug: with `--max-voltage` and no shunt, the best point can be far too low, or negative
README.md says to write a large number for no shunt, and that no column has an upper limit. This string has no shunts, and a large drop to stand for no bypass diodes:

    name,light_current,saturation_current,voltage_scale,series_resistance,shunt_resistance,bypass_drop
    sun,9,1e-10,1.5,0.3,1e18,1000
    sun,9,1e-10,1.5,0.3,1e18,1000
    sun,9,1e-10,1.5,0.3,1e18,1000
    sun,9,1e-10,1.5,0.3,1e18,1000
    shade,5,1e-10,1.5,0.3,1e18,1000

Run it with `--max-voltage 100`.

**The right answer** is 500 W at 5 A and 100 V, at a cost of about 40%. The shaded module holds the current at 5 A while the voltage falls through 100 V. Solving the equation to 70 digits gives 500.00000001 W, and the program itself gives 499.998 W when the shunts are 1e12.

**The program** exits with 0 and no warning, and gives the same point at 1,000,000 steps:

    Within the limits: -3787.4 W at 5 A and -757.48 V
    Held by: maximum voltage
    Cost of the limits: 4624.78 W (552.289%)
    ...
    A missed peak within them could beat it by at most about 3787.4 W.

So the best point draws power, the limit costs more than all there is, and the last line is false, since 500 W beats it by 4287.4 W.

It also happens with an ordinary bypass diode if the saturation current is small, and then the wrong answer can look believable. For the one row `m,9,1e-20,1.5,0.3,SHUNT,0.5` with `--max-voltage 12`, the right answer is 108 W at 9 A and 12 V each time:

| SHUNT | Reported | Short by | "Could beat it by at most about" |
|-|-|-|-|
| 1e12 | 107.993 W at 11.9992 V | 0.007 W | 1.76371e-10 W |
| 1e15 | 102.517 W at 11.3907 V | 5.5 W | 1.7053e-13 W |
| 1e18 | -4.5 W at -0.5 V | 112.5 W | 4.5 W |

The owner has settled that a window which the voltage jumps over is exit 4, and NOTES.md lets "Held by" name a limit that the point falls short of. Neither covers a wrong power with a false bound at exit 0.

### For the owner to decide
These are known or deliberate, but could hurt a user.
1. **The settled exit 4 is wider than README.md said.** It said that this takes a very narrow window or almost no saturation current. The five modules above have an ordinary one, and `--min-voltage 60 --max-voltage 100` gives "no point is within the limits", though 500 W at 100 V is.
2. **A row that starts with a name such as `#1` is dropped with no message.** With one other module like it, the answer is 260.782 W and not 521.564 W. This is the open question in NOTES.md.
3. **A row after U+2028, U+0085 or a form feed in a note is dropped with no message.** Some editors show those as line breaks. A lone CR there is refused for just that reason.
4. **A lone CR in a blank line isn't counted.** After the header and `\r\r\n`, a mistake is reported on line 3, and an editor that breaks at a CR shows it on line 4. The ticket asks for the editor's line.
5. **Large runs take a minute, with no sign of progress.** 1,000 modules with 489 peaks took 66 s, and 30 modules at 1,000,000 steps took 59 s.

### What was tried
- About 5,300 random strings against the Lambert W solver in test/reference.py, half of them with limits. They had dark and identical modules, no series resistance, shunts up to 1e12 and drops from 0 to 1,000 V. Without limits, all agreed. With limits, 20 didn't: 18 were held by the maximum voltage with a 1e12 shunt, which led to the bug above, and 2 were the reference's own rounding.
- Scans of 1 to 7 and 1,000,000 steps, a peak inside the first step, dark and nearly dark strings, and limits at the report's own figures.
- Notes in each position, byte-order marks, Unicode spaces, control characters, quotes, odd numbers, a repeated header or row, Latin-1, UTF-16 and CR line endings.
- A link, a pipe, a folder, a file cut short, and bad or repeated options.

## 2027-01-06, second review, at 90d3f91
No new bug was found. The one above is still there: its five modules give -3787.4 W.

### For the owner to decide
These follow the rules as they're written, but could hurt a user.
1. **A row that's switched off with `#` still counts if an invisible character comes before the `#`.** Take a header and `sun,9,1e-10,1.5,0.3,400,0.5`, and use `cat` to add a file that has a byte-order mark and then `# old,9,1e-10,1.5,0.3,400,0.5`. The answer is 521.564 W and not 260.782 W, at exit 0, and the only sign is a module named "# old". A no-break space does the same. NOTES.md allows only spaces and tabs before a note, but also says that a byte-order mark is ignored.
2. **Refining can climb the lower of two peaks at the default 10,000 steps,** though README.md speaks of "a very coarse scan". For four rows `m,LIGHT,1e-10,1.5,0.3,1e9,30` with light currents of 9, 0, 0.0003 and 0.0018, the answer is 0.00167958 W. The highest peak is 0.0144736 W, by a 50-digit solution, and `--steps 100000` finds it. The report's bound covers the gap. This was only seen where nearly dark modules with large drops put the peaks within the first few steps.
3. **A note with a quote in it may not survive a CSV tool.** Python's csv module saves README.md's note as `"# the oak is 12"" from the eave"`, and the file is then refused at that line.

### What was tried
The first review compared the answers, so this one looked at the rest of the report, and at other kinds of string.
- 1,500 random strings of up to 98 rows, at 30 to 10,000 steps, against a new solver that uses Newton's method and the curve's slope. They had single cells to 264-cell modules, 0.1 mA to 500 A, and drops from 0 to 1e100 V. Every row of the peak table, each module's voltage and bypass, and the bound on a missed peak agreed. Shuffling the rows and columns didn't change the power.
- Each of those again with limits, often with a maximum current exactly on a scanned point or a light current. The power, "Held by", the bypassed modules and exit 4 agreed, and the report below the block was unchanged.
- 800 strings with shade close to the sunny modules' peak current, some on a single cell, which all agreed. 600 with nearly dark modules, of which 10 missed the highest peak (item 2).
- Shunts up to 1e300 with `--min-voltage` or `--max-current`, which don't show the bug above. Limits of -0, 1e-300 and 5e-324.
- Lines of five million quotes, commas, spaces or combining marks, five million notes, and a number with a million digits. Each took under a second. Also exponents beyond 64 bits, and terminal escapes in names.
- A file replaced during a run, a pipe that stalls for 40 s, the report piped back in, a closed standard output, and file names that start with a dash or aren't UTF-8.
