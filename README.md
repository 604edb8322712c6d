# relayout

Carries a lab instrument's data folder through several releases' layout changes in one step. It
works out which layout the folder is in, even if an earlier upgrade stopped halfway, shows what will
happen to each file, and upgrades with a rollback record. Calibration files, measurements and edits
are kept.

Build it with `stet release -o out/relayout`, and put out/ on your PATH. Then try the example:

    cp -R example/machine /tmp/machine
    relayout status /tmp/machine example/releases
    relayout preview /tmp/machine example/releases
    relayout upgrade /tmp/machine example/releases
    relayout rollback /tmp/machine

The preview is:

    Layout: release 1.0
    Plan: go straight to release 3.0, with the changes of 2.0, 3.0 (12 folders to make, 6 to remove)

    calibration     move     cal/detector.cal -> instrument/calibration/detector.cal
    measurement     move     data/ -> results/ (2 files)
    default         replace  config/unit.ini -> instrument/settings/unit.ini
    default         remove   macros/purge.mac
    default         move     methods/blank.gc -> methods/gc/blank.gc
    default         add      methods/lc/caffeine.lc.factory
    default         add      methods/lc/sugars.lc
    default         replace  methods/solvents.gc -> methods/gc/solvents.gc
    edited method   move     methods/caffeine.lc -> methods/lc/caffeine.lc (instead of 3.0's version)
    own method      move     methods/kirsch.gc -> methods/gc/kirsch.gc
    own file        retire   macros/night.mac -> retired/3.0/macros/night.mac

`preview` and `upgrade` take `--to RELEASE` to stop short of the newest, `--from RELEASE` to name
the present layout when it can't be worked out, and `--all` to list each measurement and each link that
will break.

Wherever a line says `(instead of 3.0's version)`, that version is put beside the customer's file, with
`.factory` added to its name, for the lab to compare with. There's no copy if the customer or the release
has something else under that name. A copy counts as a default: a rollback takes it out, and the next
upgrade replaces or removes it, unless it has been edited. That also goes for a `.factory` file that the
lab made itself, if it has the very bytes that a release shipped.

If a release uses a folder's name again, as when two folders swap names, an installer that stopped
halfway can leave a folder that looks just like a finished one. A line that begins with `Check:` then
follows the layout, counts the files that this could apply to, and names the first. Before you
upgrade, see that the files in those folders are of the right kind. Another `Check:` line names each
link that's where an earlier release moved a folder from, since there may still be files behind it.

Links are moved like files, and never rewritten. Just before `Plan:`, a line names each one that points
to something now, and afterwards won't point to that or to the default that replaces it:

    Check: config/active.cal is a link to ../cal/detector.cal, and the upgrade will break it

The upgrade goes on, so mend those links after it. Each is judged by its text, without following other
links. Without `--all`, ten are named and the rest are counted.

A calibration may have the very path and bytes of a default that a later release ships. If anything
else in the folder points to the earlier release, the folder is refused until you give `--from`. **If
nothing does, the files can't settle it:** the folder is taken for the later release's, and that
calibration is listed as a default, and may be replaced or removed. It's then in the record, and
`rollback` brings it back. So check the `Layout:` line, and give `--from` if it's wrong.

Nor can the files show that a folder with a later release's name is the lab's own. Add `reports/q.pdf` to
the example machine, and it seems to be halfway to 3.0, so `--to 2.0` is refused until you give
`--from 1.0`.

Stop the instrument's software first. If an upgrade is interrupted, run `upgrade` again to finish
it, or `rollback` to undo it. If it merges two identical files, and the one that's to remain has been
deleted or changed meanwhile, it names both and undoes itself. Then just run it again.

The records are in the data folder's `.relayout/`, along with every file that was replaced or removed.
**Don't delete that folder while `status` says "stopped halfway"**, since it then holds the files that
are on their way. If you restore a backup from before an upgrade, move `.relayout/` out of the data
folder too, or that upgrade still counts as done.

| Exit code | Meaning |
|-|-|
| 0 | Done, or nothing to do |
| 1 | Refused, or failed and undone. The message says what to sort out |
| 2 | The command line, the releases or a record is wrong, or something can't be read or prepared |
| 3 | Stopped halfway. Mend the cause, and run `upgrade` or `rollback` |

## Rolling back after weeks of use

`rollback` leaves newer files where they are, and refuses if an installed default has been edited.
`rollback --carry` also takes the new work to the layout that the upgrade began from, or to the oldest
if the folder was halfway, but no further back than the release that the upgrade before it reached:

    calibration     move     instrument/calibration/lamp.cal -> cal/lamp.cal
    measurement     move     results/ -> data/ (2 files)
    edited default  retire   instrument/settings/unit.ini -> retired/rollback-1/instrument/settings/unit.ini
    own method      move     methods/gc/plum.gc -> methods/plum.gc
    reports/q.pdf is newer than the upgrade, and stays there.
    Rolled back the upgrade to release 3.0.

Each new file, link and folder goes to its old place: the path, in one of the old layout's folders, from
which the upgrade would have brought it to where it is now. Of one folder's paths, the one with the
fewest subfolders counts, and one where it would be taken for an earlier release's leftover doesn't.
What has no old place, or is in `retired/`, stays. An edited default goes under `retired/rollback-N/`,
where N is the record's number, and the old default returns.

If a new file is in a folder whose name meant another folder before, even several releases ago, a plain
`rollback` is refused. With `--carry`, it's only refused if the file has no old place.

`--all` lists each measurement. `--preview`, with or without `--carry`, shows what the rollback would
print or why it would be refused, and writes nothing. If a rollback with `--carry` is interrupted, any
later `rollback` or `upgrade` finishes it. Run it again to take the same files through the upgrade before.

**A file with several old places can't be carried.** If the upgrade merged `old` into `runs`, nothing
shows which of them a new `runs/r3/t.raw` belongs in. The rollback is refused, and names each such file
or empty folder with its places. Move them out of the data folder, run the rollback again, and then put
each in the right one of those places by hand.

It's also refused if two files would end at one path, even identical ones, or a file where a folder is
needed. Rename one of them. And only a plain `rollback` works if the upgrade or a plain rollback stopped
halfway, or if an older version of this program made the upgrade.

## Describing a release

Each release has a folder of its own name, as in [example/releases](example/releases):

- `files/` has its factory files. Only a release that's upgraded to needs this.
- `factory.sha256` lists them. In `files/`, run `find . -type f -exec sha256sum {} + > ../factory.sha256`.
- `release.json` names the release that it `follows`, declares its `folders` as `calibration`,
  `measurements`, `methods` or `other`, and lists its `changes`:

| Change | Effect |
|-|-|
| `{"change": "move", "folder": "cal", "to": "instrument/calibration"}` | Moves all that's in the folder |
| `{"change": "split", "folder": "methods", "into": [{"names": "*.gc", "to": "methods/gc"}]}` | Sends each file or subfolder that's directly in it to the first part that matches its name, by `*` and `?`. The rest stays |
| `{"change": "retire", "folder": "macros"}` | Removes its factory files, and keeps the customer's under `retired/RELEASE/` |

`relayout releases example/releases` checks the descriptions and the checksums. A factory file can't be
in a calibration or measurement folder, or at a path where its release needs a folder.

## What's proved, and what's tested

The proofs are about what the program decides, and which renames it asks for, in a run that doesn't
crash. All of them have these limits:

- **It isn't proved that the layout found is the true one,** and the plan, the record and carrying rest
  on it.
- Reading the disk is only tested. That covers finding the files, choosing which to read, working out
  checksums, and reading the releases and records.
- So is what the disk holds afterwards, and what happens after a crash or beside another program.
- So are empty folders, owners and permissions, and which links break.
- Nothing proves that an upgrade or a rollback isn't refused needlessly.

**Releases**
- A file is protected just if it's in `retired/`, or its innermost declared folder is for calibration or
  measurements.
- A file goes where the first change that applies sends it, and keeps its name.
- A release is rejected if one of its factory files is protected, or is where the release needs a folder.
- *Only tested:* the other checks on releases, and matching `*` and `?`.

**Layout,** without `--from`
- If a file fits several of the layouts on the `Layout:` line, and they'd give it different places, the
  folder is refused.
- If one of those layouts protects the file, it isn't taken for an earlier or a later one's default.
- *Only tested:* which layouts a file fits, which one it's given, which are on that line, and the `Check:`
  lines.

**The plan**
- It covers every file that was found. Two files only count as identical if both were read.
- Each calibration and measurement file, or an identical one, goes where the releases put it.
- So does every other file, unless it has the path and bytes of a factory version or of its `.factory`
  copy. A file is always kept if it wasn't read, or if no release lists its checksum.
- The plan leaves just those files, the target's factory files, and the copies below. It moves no file
  onto another, or onto a folder.
- Stopping at releases on the way gives the same files. That assumes that each stop's layout and defaults
  are recognized, and that the same copies have a folder in their way.

**`.factory` copies**
- A copy is planned just where a customer's file ends at a factory file's path, and the copy's name is
  free. It's planned with the target's checksum for that factory file.
- Nothing is installed where a customer's file belongs, or where one needs a folder. But a `.factory`
  file with a factory version's bytes doesn't count as the customer's, even if the lab made it.
- *Only tested:* whether a folder takes the name, unless a customer's file is in that folder, and that a
  name of over 255 bytes gets no copy.

**The preview**
- The plan that `upgrade` lists is the one that it records.
- Each file has a line with its path, any destination, and a true action, apart from measurements that
  are counted. So has each file that's installed, copies included. With `--all`, there are no other lines.
- Only a factory version is labeled `default`, or said to be replaced or removed.
- *Only tested:* printing the lines, the other labels, the counts, the remarks in brackets, and that
  `merge` is only said of a customer's file.

**Upgrading and rolling back**
- The record lists just what the plan does, and each new factory file is copied into it first.
- It lists as merged each calibration, measurement or other file of the customer's that's set aside.
- On paper, the record's moves give the upgraded files, and the reverse moves give the old ones. That
  assumes that no path was found twice.
- Both commands move all the listed files into the record, and only then to their new paths. A file is
  only skipped if the disk says that it's been dealt with or, in a rollback, is gone.
- A rollback doesn't begin if it finds an edit in a file that it would uninstall, or a newer file where an
  old one has to go.
- *Only tested:* saving the record, finding where each file is, and noticing a link in a folder's place or
  a new file in a folder whose name is used again. Also finding a merged file's identical copy, and
  undoing the upgrade if that has changed.

**Carrying,** for one rollback at a time
- Each file that's planned to be carried is an installed default that goes under `retired/`, or else goes
  into a folder of the old layout. Starting from that layout, the upgrade would keep it and send it back.
- No two of those files end at one path, or one inside another, unless the plan reports a conflict.
- The moves that are handed to the record are saved before anything moves, and are made as above.
- Each file that's handed to the list has a line with both its paths and the right action, apart from
  measurements that are counted.
- *Only tested:* which files are new or edited, finding each one's right old place, and handing the plan
  to the record and the list. So it isn't proved that any file is carried. Also the other conflicts,
  refusing a conflict, and the list's labels and counts.
- *Only tested:* which layout is the old one, that a second `--carry` takes the same files on, and that no
  carried file is taken for an earlier release's leftover.

**What can be written**
- `status`, `preview` and `rollback --preview` only read and lock.
- Apart from the functions that keep its records, the program only makes folders, removes empty ones,
  sets owners and permissions, and renames without replacing.
- *Only tested:* that those functions change nothing outside `.relayout/`.

**The tests** use examples, and also work in these ways. Those that upgrade a generated machine mostly
give `--from`.

- Plans are compared with a model that applies each release in turn, on generated releases. So are
  the real commands: the preview is followed line by line, and upgrades and rollbacks are killed
  several times in a row. With many edits, and files and folders under the copies' names, the real
  commands go straight to a release and then stop at each one, and both trees have to be the model's.
- The layout is identified after each step of a generated installer, which replaces the defaults,
  makes the folders and moves the customer's files in any order, in releases with their own factory
  files or shared ones. If no folder's name is used twice, no file may be misplaced or ambiguous.
  Otherwise a refusal has to name a path that's used twice, and a file may only be misplaced if the
  folder looks finished and `Check:` counts that file (see NOTES.md). Either way, a default may be
  refused if another release protects its path.
- A kill, a power cut or a failing disk is tried at each file operation of an upgrade and a rollback.
  That's done on example/, and on a machine where folders swap names, names are used again for
  folders, files and links, and identical copies are merged.
- A merged file's identical copy is deleted or changed at points all through an upgrade, running or killed.
- On generated releases, each folder's owner is followed through each release and back, and has to be the
  same after a direct upgrade. A rollback is tried after a file has been added, a folder has become a
  link, or the record has lost files. An installer leaves a link in place of a folder that it should have
  moved.
- A new file is followed through several rollbacks in a row, plain or carrying, on generated releases.
- On generated releases, each installed default's owner and mode are compared with those of the file
  that the preview says it replaces, and the links that it names with those that the disk then shows to
  be broken. The folders where a new file stops a rollback are compared with a model.
- Old places are compared with those that a search finds, on generated releases. After generated new
  work, so are the tree, the list and the refusal of `rollback --carry` and its preview, and then the same
  upgrade has to put each file back. A kill, a power cut or a failing disk is tried at each of its file
  operations, on a machine where folders swap names, and files change while it's stopped.
- On example/, two runs overlap, and files change during an upgrade or a rollback.

**Checked on every run:** the checksum of each factory file as it's copied into the record, and of each
file that an upgrade sets aside or a rollback uninstalls. As an upgrade's last step, so is that of each
merged file's identical copy.

**Known bugs:** numbers 6 to 8 in [REVIEWS.md](REVIEWS.md).

Measurements are renamed and not copied, so their size doesn't matter: 200,000 of them go through 30
releases in about 20 seconds and 180 MB of memory, and 20,000 links add about 50 MB. Carrying 200,000
new ones back takes about 25 seconds and 150 MB.
