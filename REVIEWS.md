# Reviews

## 2027-01-08, at 03c3d5e

I read all the code, and ran the built program. It has three bugs, all in what a rollback does with new
work. I saw no file lost or altered.

Tried, with nothing wrong:
- About 5,600 generated machines with edits, `.factory` files and reused names, without `--from`, against
  a model of my own: direct, in turn, upgraded twice, and rolled back. Carrying new work back through
  several upgrades and upgrading again found bug 2, and bug 3's case with `--carry`.
- Names in Latin-1, with a newline or of 255 bytes, a pipe, hard links, a data folder behind a link, a
  machine and the releases inside another machine, a record cut short, and a copy renamed over its edit.
- 120 rounds of two upgrades or rollbacks at once, killed at random on a real disk.
- 100,000 run folders through 30 releases (14 s), and 5,000 defaults with half of them edited (2 s).

Not tried: a second disk, a user other than root, and a file saved in a rollback's last stage.

### Bugs, worst first

The releases below are named 1, 2 and 3, and need no factory files. Every command exits with 0, unless
it says otherwise.

**1. Two rollbacks with `--carry` silently leave a new calibration in a folder that neither layout has.**

| Release | Folders | Changes |
|-|-|-|
| 1 | `cal` calibration, `config` other | |
| 2 | `calib` calibration, `config` other | move `cal` to `calib` |
| 3 | `unit` calibration, `settings` other | move `calib` to `unit`, and `config` to `settings` |

Start with `cal/a.cal` and `config/u.ini`, and `upgrade`. Save `config/late.ini`, as an old script might,
and `upgrade` again, which finds the folder halfway between 2 and 3. Save `unit/new.cal`. Run
`rollback --carry` twice.

- Right: `cal/new.cal`, beside `cal/a.cal`, or else a refusal. README.md says "Run it again to take the
  same files through the upgrade before."
- Seen: the first run moves it to `calib/new.cal`. The second prints only "Rolled back the upgrade to
  release 3." and leaves it there. The machine is back at release 1, without its newest calibration.

**2. The upgrade after a `--carry` retires a calibration that was in use.**

| Release | Folders | Changes |
|-|-|-|
| 1 | `cal` calibration | |
| 2 | `cal` and `cal-uv` calibration | split `cal`, with `*.uv` to `cal-uv` |
| 3 | `unit` calibration | move `cal` to `unit`, retire `cal-uv` |

Start at release 2, with `cal/a.cal` and `cal-uv/old.uv`, and `upgrade`. Save `unit/new.uv`. Run
`rollback --carry`, which moves it to `cal/new.uv`, and then the same `upgrade`.

- Right: it's back at `unit/new.uv`, by rule 13 in NOTES.md, or else the rollback doesn't carry it.
- Seen: "Layout: halfway between releases 1 and 2", and it goes to `retired/3/cal-uv/new.uv`. The list
  shows that move, with no `Check:` line. With `--from 2` the plan is right, but nothing asks for that.

**3. Two plain rollbacks leave a new calibration among another folder's files, where one would refuse.**

| Release | Folders | Changes |
|-|-|-|
| 1 | `cal` calibration, `work` other | |
| 2 | `cal` calibration | retire `work` |
| 3 | `work` calibration | move `cal` to `work` |

Start with `cal/a.cal` and `work/w.mac`. Run `upgrade --to 2`, and `upgrade`. Save `work/new.cal`. Run
`rollback` twice.

- Right: a refusal or a warning, by rule 8 in NOTES.md. After one direct upgrade, the rollback exits with 1:
  "its folder's name has another meaning in each layout".
- Seen: the first run says only that it "is newer than the upgrade, and stays there". The second brings
  back the old `work` around it, and doesn't mention it. The next upgrade lists it as an `own file`, and
  moves it to `retired/2/work/new.cal`. Two rollbacks with `--carry` leave it there too, if release 3 keeps
  `cal` and starts `work` as a new calibration folder. (The first upgrade then needs `--from 1`.)

### For the owner to decide

README.md or NOTES.md names or allows each of these. I tried them all, and each could hurt a user.

1. **The lab's own `.factory` backup is replaced or removed** (the open question in NOTES.md). In example/,
   copy `config/unit.ini` to `config/unit.ini.factory`, and edit the original. The upgrade replaces the
   backup with 3.0's version, though relayout has never run there. It removes a backup of `blank.gc` too. The
   ticket says that the customer's file of that name stays. Both are listed, and kept in the record.
2. **A folder's ACL is lost for good, and its group can gain access.** Give example/'s `data` an ACL that
   lets one more user write, and gives the group nothing. `results` gets mode 770 and no ACL, so that user
   is shut out and the group can write. After a rollback, `data` is the same. There's no warning.
3. **One stray file decides where `--carry` takes all new work.** Put `data/notes.txt` on a 2.0 machine,
   upgrade, and save a calibration. It's carried to 1.0's `cal/`, and the others stay in 2.0's
   `instrument/calibration/`. The list shows the move, but not that the machine is now in two layouts.
4. **A calibration with a later default's path and bytes is replaced,** if nothing else shows the true
   release. There's no `Check:` line. The old file is in the record.
5. **A swap that an installer left undone is taken as finished.** There's a `Check:` line, then "Nothing to
   do" and exit code 0, and the calibrations stay in the measurement folder.
6. **After `ir` is merged into `uv`, a plain rollback leaves a new infrared calibration in `uv`,** and
   doesn't mention it. NOTES.md allows that, though rule 8 reads as if it didn't.
7. **A rollback breaks links without a word.** Mend `active.cal` after the upgrade, as README.md says to. The
   rollback moves it back with its new text, and it points to nothing.
