# Reviews

## 2027-01-08, at 03c3d5e

I read all the code, and ran the built program. It has three bugs, all in what a rollback does with new
work. I saw no file lost or altered.

Tried, with nothing wrong:
- About 5,600 generated machines with edits, `.factory` files and reused names, without `--from`, against
  a model of my own: direct, in turn, upgraded twice, and rolled back. Carrying new work back through
  several upgrades and upgrading again found bug 2, and bug 3's case with `--carry`.
- Names in Latin-1, with a newline or of 255 bytes, a pipe, hard links, a data folder behind a link, a
  machine and the releases inside another machine, a record cut short, and a copy renamed over its edit.
- 120 rounds of two upgrades or rollbacks at once, killed at random on a real disk.
- 100,000 run folders through 30 releases (14 s), and 5,000 defaults with half of them edited (2 s).

Not tried: a second disk, a user other than root, and a file saved in a rollback's last stage.

### Bugs, worst first

The releases below are named 1, 2 and 3, and need no factory files. Every command exits with 0, unless
it says otherwise.

**1. Two rollbacks with `--carry` silently leave a new calibration in a folder that neither layout has.**

| Release | Folders | Changes |
|-|-|-|
| 1 | `cal` calibration, `config` other | |
| 2 | `calib` calibration, `config` other | move `cal` to `calib` |
| 3 | `unit` calibration, `settings` other | move `calib` to `unit`, and `config` to `settings` |

Start with `cal/a.cal` and `config/u.ini`, and `upgrade`. Save `config/late.ini`, as an old script might,
and `upgrade` again, which finds the folder halfway between 2 and 3. Save `unit/new.cal`. Run
`rollback --carry` twice.

- Right: `cal/new.cal`, beside `cal/a.cal`, or else a refusal. README.md says "Run it again to take the
  same files through the upgrade before."
- Seen: the first run moves it to `calib/new.cal`. The second prints only "Rolled back the upgrade to
  release 3." and leaves it there. The machine is back at release 1, without its newest calibration.

**2. The upgrade after a `--carry` retires a calibration that was in use.**

| Release | Folders | Changes |
|-|-|-|
| 1 | `cal` calibration | |
| 2 | `cal` and `cal-uv` calibration | split `cal`, with `*.uv` to `cal-uv` |
| 3 | `unit` calibration | move `cal` to `unit`, retire `cal-uv` |

Start at release 2, with `cal/a.cal` and `cal-uv/old.uv`, and `upgrade`. Save `unit/new.uv`. Run
`rollback --carry`, which moves it to `cal/new.uv`, and then the same `upgrade`.

- Right: it's back at `unit/new.uv`, by rule 13 in NOTES.md, or else the rollback doesn't carry it.
- Seen: "Layout: halfway between releases 1 and 2", and it goes to `retired/3/cal-uv/new.uv`. The list
  shows that move, with no `Check:` line. With `--from 2` the plan is right, but nothing asks for that.

**3. Two plain rollbacks leave a new calibration among another folder's files, where one would refuse.**

| Release | Folders | Changes |
|-|-|-|
| 1 | `cal` calibration, `work` other | |
| 2 | `cal` calibration | retire `work` |
| 3 | `work` calibration | move `cal` to `work` |

Start with `cal/a.cal` and `work/w.mac`. Run `upgrade --to 2`, and `upgrade`. Save `work/new.cal`. Run
`rollback` twice.

- Right: a refusal or a warning, by rule 8 in NOTES.md. After one direct upgrade, the rollback exits with 1:
  "its folder's name has another meaning in each layout".
- Seen: the first run says only that it "is newer than the upgrade, and stays there". The second brings
  back the old `work` around it, and doesn't mention it. The next upgrade lists it as an `own file`, and
  moves it to `retired/2/work/new.cal`. Two rollbacks with `--carry` leave it there too, if release 3 keeps
  `cal` and starts `work` as a new calibration folder. (The first upgrade then needs `--from 1`.)

### For the owner to decide

README.md or NOTES.md names or allows each of these. I tried them all, and each could hurt a user.

1. **The lab's own `.factory` backup is replaced or removed** (the open question in NOTES.md). In example/,
   copy `config/unit.ini` to `config/unit.ini.factory`, and edit the original. The upgrade replaces the
   backup with 3.0's version, though relayout has never run there. It removes a backup of `blank.gc` too. The
   ticket says that the customer's file of that name stays. Both are listed, and kept in the record.
2. **A folder's ACL is lost for good, and its group can gain access.** Give example/'s `data` an ACL that
   lets one more user write, and gives the group nothing. `results` gets mode 770 and no ACL, so that user
   is shut out and the group can write. After a rollback, `data` is the same. There's no warning.
3. **One stray file decides where `--carry` takes all new work.** Put `data/notes.txt` on a 2.0 machine,
   upgrade, and save a calibration. It's carried to 1.0's `cal/`, and the others stay in 2.0's
   `instrument/calibration/`. The list shows the move, but not that the machine is now in two layouts.
4. **A calibration with a later default's path and bytes is replaced,** if nothing else shows the true
   release. There's no `Check:` line. The old file is in the record.
5. **A swap that an installer left undone is taken as finished.** There's a `Check:` line, then "Nothing to
   do" and exit code 0, and the calibrations stay in the measurement folder.
6. **After `ir` is merged into `uv`, a plain rollback leaves a new infrared calibration in `uv`,** and
   doesn't mention it. NOTES.md allows that, though rule 8 reads as if it didn't.
7. **A rollback breaks links without a word.** Mend `active.cal` after the upgrade, as README.md says to. The
   rollback moves it back with its new text, and it points to nothing.

## 2027-01-08, again, at 25094ae

The code is the same. I read the program, and ran it where the review above hadn't: changes while a run is
stopped, owners, and stopped installers. It has five more bugs, numbered on from those above. No bytes were
destroyed, but bug 4 leaves a calibration nowhere but in the record.

Tried, with nothing wrong beyond what's below:
- About 5,900 histories of example/, each with seven upgrades or rollbacks, some killed at a random rename,
  and files saved, edited or deleted in between. That includes a rollback's last stage. Every customer's
  file was there after each run that succeeded, and each rollback that ran to its end matched its preview.
- About 8,900 generated machines with nested folders and several owners: direct, in turn, rolled back, and
  after an installer that stopped while copying, against a model of my own. One was misplaced, and it had
  the `Check:` line that rule 7 allows.
- 40,000 run folders through a swap (11 s), 40,000 duplicates (7 s), and 50,000 run folders on a machine
  that's halfway between releases 1 and 30 (5 s).

Not tried: a real second disk, or a user other than root. I only injected their errors, with strace.

### Bugs, worst first

"Kill it at rename N" means `strace -f -e inject=renameat2:signal=KILL:when=N relayout …`. Every run that
isn't killed exits with 0.

**4. Finishing a stopped upgrade can take a calibration's only copy out of the data folder.**

In example/, copy `cal/detector.cal` to `instrument/calibration/`, as a stopped installer might have. Run
`upgrade`, and kill it at rename 3, before any file has moved. Delete the half-made `instrument/`, since the
original is still in `cal/`. Run `upgrade` again, as `status` says to.

- Right: the file ends at `instrument/calibration/detector.cal`, or the upgrade is undone, by rule 1.
- Seen: "Upgraded to release 3.0", with an empty calibration folder and no mention of the file. It's at
  `.relayout/1/held/0`, and takes two rollbacks to bring back. The saved plan says "an identical copy goes
  there".
- An edit does it too. Release 2 moves `ir` into `uv`, both for calibration, and each has the same `ref.cal`.
  Kill `upgrade --from 1` at rename 3, change `uv/ref.cal`, and `upgrade`. The infrared one is silently set
  aside. By rule 12 it should name both, as a fresh upgrade of those two files does.

**5. A new folder doesn't get the old one's owner and permissions unless something moves into it.**

| Release | Folders | Changes |
|-|-|-|
| 1 | `cal` and `cal/uv` calibration | |
| 2 | `unit` and `uv` calibration | move `cal/uv` to `uv`, and `cal` to `unit` |

The data folder is root's, with mode 755. `cal` is user 1000's, with mode 750, and has just `cal/uv/a.cal`.
Run `upgrade`.

- Right: `unit` is 1000's, with mode 750. NOTES.md gives it those of "the folder that they take over from".
- Seen: it's root's, with mode 755, and there's no warning. So the instrument can't save a calibration there.
- The same happens to a split's part that no file matches yet, and then rule 3 fails too. Let release 2 split
  `data`, with `*.uv` to `data/uv`, and release 3 move `data/uv` to `uv`. Start with only `data/a.ir`, and
  `data` as 1000's. In turn, `uv` is 1000's. Directly, it's root's. In about 7% of my generated machines, some
  folder's owner depended on the route, mostly where it had none of the customer's files directly in it.

**6. After a stop, a calibration that can't be put back isn't named.**

In example/, `upgrade`, and delete `instrument/calibration/detector.cal`. Run `rollback`, kill it at rename 13,
and run it again.

- Right: "cal/detector.cal can't be put back, since it has been deleted.", as its preview said. NOTES.md says
  that a rollback names each old file that's been deleted, "from the folder or from the record".
- Seen: only "Rolled back the upgrade to release 3.0.", and `cal/` is empty. The killed run printed nothing.
- It's as silent if `upgrade` is killed at rename 6, and `.relayout/1/held/0` is deleted before the rollback.
  If that's deleted after a kill at rename 13, `upgrade` reports success, without the calibration.

**7. Anyone may read the names of a private folder's files in the record.**

In example/, give `data` mode 700, add `data/patient-Meier/x.raw`, and `upgrade`, with a umask of 022.

- Right: users who couldn't list `data` still can't learn its names. `results` and `held/` do get mode 700.
- Seen: that path is in `.relayout/1/plan.txt` and `done.json`. Both have mode 644, in folders with mode 755,
  and records are never deleted.

**8. A stopped `--carry` doesn't take in a calibration that's saved again under its own name.**

In example/, `upgrade`, and kill `rollback --carry` at rename 4. The calibration is in the record by then, so
save a new `instrument/calibration/detector.cal`. Run `rollback --carry` again.

- Right: a refusal, since two files would end at `cal/detector.cal`, or else the new one there, as without the
  kill. NOTES.md says that this run "takes in what has been saved or edited since". No old file had returned.
- Seen: the old calibration returns to `cal/`. The new one "is newer than the upgrade, and stays there", and
  nothing says that an older one is now in use.

### For the owner to decide

These go on from the list above. I tried each, and each could hurt a user.

8. **A rollback silently undoes a recalibration, if the file had been merged.** Start as in bug 4, but let the
   upgrade finish, and then change `instrument/calibration/detector.cal`. With or without `--carry`, the old
   bytes return to `cal/`, the new ones stay where they are, and neither is mentioned.
9. **Finishing with `--from` leaves late files in the old layout.** Kill `upgrade --from 1.0` at rename 6, save
   `cal/late.cal`, and repeat the command. It says "Upgraded", and doesn't mention that file. Without `--from`
   it's moved, but by a second record. One `rollback` then says "Rolled back the upgrade to release 3.0.", and
   the machine is still at 3.0.
10. **A rollback that meets a second disk isn't undone,** though NOTES.md reads as if it were. With that error
    injected for a file in `results`, it exits with 3, and the calibration is only in the record. `upgrade`
    would finish the rollback first, so neither layout can be had until the results are moved back.
11. **Moving a folder out of a private one opens it to everyone.** With `lab` at mode 700 and `lab/data` at 755,
    a move of `lab/data` to `results` gives mode 755, with no warning.
12. **Every run folder that moves loses its date and its extended attributes,** and a rollback doesn't bring
    them back. Files keep their dates, but a lab that sorts its runs by the folder's date loses that order.
13. **`--carry` gets very slow if many releases each fold a subfolder back into its parent.** For 200 new
    measurements, its preview took 0.1 s after 8 such releases, 1 s after 10, and 8 s after 12.
