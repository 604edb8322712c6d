# relayout

Carries a lab instrument's data folder through several releases' layout changes in one step. It
works out which layout the folder is in, even if an earlier upgrade stopped halfway, shows what will
happen to each file, and upgrades with a rollback record. Calibration files, measurements and edits
are kept.

Build it with `stet release -o out/relayout`, and put out/ on your PATH. Then try the example:

    cp -R example/machine /tmp/machine
    relayout status /tmp/machine example/releases
    relayout preview /tmp/machine example/releases
    relayout upgrade /tmp/machine example/releases
    relayout rollback /tmp/machine

The preview is:

    Layout: release 1.0
    Plan: go straight to release 3.0, with the changes of 2.0, 3.0 (12 folders to make, 6 to remove)

    calibration     move     cal/detector.cal -> instrument/calibration/detector.cal
    measurement     move     data/ -> results/ (2 files)
    default         replace  config/unit.ini -> instrument/settings/unit.ini
    default         remove   macros/purge.mac
    default         move     methods/blank.gc -> methods/gc/blank.gc
    default         add      methods/lc/sugars.lc
    default         replace  methods/solvents.gc -> methods/gc/solvents.gc
    edited method   move     methods/caffeine.lc -> methods/lc/caffeine.lc (instead of 3.0's version)
    own method      move     methods/kirsch.gc -> methods/gc/kirsch.gc
    own file        retire   macros/night.mac -> retired/3.0/macros/night.mac

`preview` and `upgrade` take `--to RELEASE` to stop short of the newest, `--from RELEASE` to name
the present layout when it can't be worked out, and `--all` to list each measurement.

Stop the instrument's software first. If an upgrade is interrupted, run `upgrade` again to finish
it, or `rollback` to undo it. The records are in the data folder's `.relayout/`, along with every
file that was replaced or removed. **Don't delete that folder while `status` says "stopped
halfway"**, since it then holds the files that are on their way.

| Exit code | Meaning |
|-|-|
| 0 | Done, or nothing to do |
| 1 | Refused, or failed and undone. The message says what to sort out |
| 2 | The command line, the releases or a record is wrong, or something can't be read or prepared |
| 3 | Stopped halfway. Mend the cause, and run `upgrade` or `rollback` |

## Describing a release

Each release has a folder of its own name, as in [example/releases](example/releases):

- `files/` has its factory files. Only a release that's upgraded to needs this.
- `factory.sha256` lists them. In `files/`, run `find . -type f -exec sha256sum {} + > ../factory.sha256`.
- `release.json` names the release that it `follows`, declares its `folders` as `calibration`,
  `measurements`, `methods` or `other`, and lists its `changes`:

| Change | Effect |
|-|-|
| `{"change": "move", "folder": "cal", "to": "instrument/calibration"}` | Moves all that's in the folder |
| `{"change": "split", "folder": "methods", "into": [{"names": "*.gc", "to": "methods/gc"}]}` | Sends each file or subfolder that's directly in it to the first part that matches its name, by `*` and `?`. The rest stays |
| `{"change": "retire", "folder": "macros"}` | Removes its factory files, and keeps the customer's under `retired/RELEASE/` |

`relayout releases example/releases` checks the descriptions and the checksums.

## What's proved, and what's tested

These are proved of every plan that's made, given the files that were found and the layout that each
was found to be in:

- Each calibration and measurement file, or an identical copy, goes where the releases put it.
- So does every other file, unless it matches a factory version at its path. A file whose checksum
  no release lists is always kept.
- The plan leaves exactly those files and the target's factory files, and moves no file onto another.
- Those are the same files as you'd get by stopping at any releases on the way.

The compiler also checks that `status` and `preview` only read and lock, and that apart from the
functions that write its records, the program only makes folders, removes empty ones, sets
permissions and renames without replacing.

The rest is only tested:

- Which folders count as calibration or measurements, where one change sends a path, what becomes of
  empty folders, and that a plan isn't refused needlessly. Plans are compared with a model that
  applies each release in turn, on generated releases.
- Reading the folder and identifying its layout, also on generated half-upgraded folders.
- Carrying out a plan and rolling it back, with a kill, a power cut or a failing disk at each file
  operation, with two runs at once, and with files that change meanwhile.

Each run checks the checksum of every file that it installs or that an upgrade sets aside.
Measurements are renamed and not copied, so their size doesn't matter: 200,000 of them go through 30
releases in about 15 seconds and 170 MB of memory.
