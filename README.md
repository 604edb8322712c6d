# relayout

relayout is a command for service technicians. It takes a lab instrument's data folder from an old
software release's layout to a newer one's in one step, however many releases lie between.

It works out which layout the folder is in, shows what will happen to each file, and then upgrades
the folder with a record that lets you roll back. Calibrations and measurements are kept byte for
byte, and so is all that the customer has made or edited. A factory file, which the program calls a
*default*, is only replaced if it still matches a version that the factory shipped.

## Running an upgrade

These commands build the program and make a copy of the example machine to try it on. Run them from
the top of this project.

    stet build -o tmp/relayout
    PATH="$PWD/tmp:$PATH"
    machine="$(mktemp -d)/machine"
    cp -R example/machine "$machine"

For a build to take to customers, use `stet release -o out/relayout` instead.

**1. Stop the instrument's software,** and leave it stopped until you've finished.

**2. See which layout the folder is in.** The second argument is the folder that describes the
releases.

    $ relayout status "$machine" example/releases
    Layout: release 1.0
    Newest release: 3.0

**3. Preview the upgrade.** This changes nothing. Each line says what kind of file it is, what will
happen to it, and where it will go.

    $ relayout preview "$machine" example/releases
    Layout: release 1.0
    Plan: go straight to release 3.0, with the changes of 2.0, 3.0 (12 folders to make, 6 to remove)

    calibration     move     cal/detector.cal -> instrument/calibration/detector.cal
    measurement     move     data/ -> results/ (2 files)
    default         replace  config/unit.ini -> instrument/settings/unit.ini
    default         remove   macros/purge.mac
    default         move     methods/blank.gc -> methods/gc/blank.gc
    default         add      methods/lc/caffeine.lc.factory
    default         add      methods/lc/sugars.lc
    default         replace  methods/solvents.gc -> methods/gc/solvents.gc
    edited method   move     methods/caffeine.lc -> methods/lc/caffeine.lc (instead of 3.0's version)
    own method      move     methods/kirsch.gc -> methods/gc/kirsch.gc
    own file        retire   macros/night.mac -> retired/3.0/macros/night.mac

Make sure that the `Layout:` line is right, and look into any line that begins with
[`Check:`](#reading-the-preview).

**4. Upgrade.** This prints the same plan, carries it out, and ends with the line that's shown here.

    $ relayout upgrade "$machine" example/releases | tail -n 1
    Upgraded to release 3.0. The rollback record is in .relayout/1.

**5. Roll back if you need to.** Each rollback undoes one upgrade, beginning with the latest.

    $ relayout rollback "$machine"
    Rolled back the upgrade to release 3.0.

`preview` and `upgrade` take three options.

| Option | What it does |
|-|-|
| `--to RELEASE` | It stops at that release, and not at the newest. |
| `--from RELEASE` | It names the present layout, for when the program asks for that or gets it wrong. |
| `--all` | It lists each measurement, and each link that will break. |

## After an interruption

If an upgrade is interrupted, `status` says that it "stopped halfway". Run `upgrade` again to finish
it, or `rollback` to undo it. If a rollback is interrupted, run `rollback` again. An `upgrade` would
also finish that rollback first.

The records are in the data folder's `.relayout/`, along with every file that was replaced or removed.
**Don't delete that folder while `status` says "stopped halfway"**, since it then holds the files that
are on their way.

An upgrade that fails undoes itself if it can. The exit code tells you how a command ended.

| Exit code | Meaning |
|-|-|
| 0 | It's done, or there was nothing to do. |
| 1 | It was refused, or it failed and was undone. The message says what to sort out. |
| 2 | The command line, the releases or a record is wrong, or something can't be read or prepared. |
| 3 | It stopped halfway. Mend the cause, and run `upgrade` or `rollback`. |

## Reading the preview

**Edited defaults.** Wherever a line says `(instead of 3.0's version)`, the customer's file is kept,
and the factory's version is put beside it with `.factory` added to its name, for the lab to compare
with. There's no copy if the customer or the release has something else under that name. A copy counts
as a default until it's edited, so a rollback takes it out, and the next upgrade replaces or removes it.

**Identical files.** If two identical files belong at one path, they're merged: one goes there, and
the spare goes into the record. If the one that's to remain is deleted or changed before the upgrade
ends, the upgrade names both and undoes itself. You can then just run it again.

**Links.** Symbolic links are moved like files, and are never rewritten. Just before `Plan:`, a line
names each one that points to something now, and afterwards won't point to that or to the default that
replaces it:

    Check: config/active.cal is a link to ../cal/detector.cal, and the upgrade will break it

The upgrade goes on, so mend those links after it. Each is judged by its text, without following other
links. Without `--all`, ten are named and the rest are counted.

**Doubts about the layout.** A `Check:` line just after `Layout:` means that another installer may
have left its work half done. One kind names a link that's where an earlier release moved a folder
from, so look for files that are still behind it. The other kind counts files that could be from either
of two releases, and is explained under [Limits](#limits).

## Rolling back after weeks of use

A plain `rollback` leaves newer files where they are, and refuses if a default that the upgrade
installed has been edited. `rollback --carry` also takes the new work back to the old layout, and lists
it like this:

    calibration     move     instrument/calibration/lamp.cal -> cal/lamp.cal
    measurement     move     results/ -> data/ (2 files)
    edited default  retire   instrument/settings/unit.ini -> retired/rollback-1/instrument/settings/unit.ini
    own method      move     methods/gc/plum.gc -> methods/plum.gc
    reports/q.pdf is newer than the upgrade, and stays there.
    Rolled back the upgrade to release 3.0.

Add `--preview`, with or without `--carry`, to see what the rollback would print or why it would be
refused. That writes nothing. Add `--all` to list each measurement.

The old layout is the one that the upgrade began from, or the oldest one if the folder was halfway.
But it's no further back than the release that the upgrade before it reached. Run `rollback --carry`
again to take the same files on through that upgrade.

Each new file, link and folder goes to its *old place*. That's the path, in one of the old layout's
folders, from which the upgrade would have brought it to where it is now. Of one folder's paths, the
one with the fewest subfolders counts, and one where it would be taken for an earlier release's
leftover doesn't. What has no old place, or is in `retired/`, stays where it is. An edited default goes
under `retired/rollback-N/`, where N is the record's number, and the old default returns.

A rollback is refused in these cases too, and says what to sort out:

- A new file is in a folder whose name meant another folder before, even several releases ago. Move the
  file out of there. With `--carry`, that's only needed if it has no old place.
- Two files would end at one path, even identical ones, or a file would end where a folder is needed.
  Rename one of them.
- You gave `--carry`, but the upgrade or a plain rollback stopped halfway, or an older version of this
  program made the upgrade. Only a plain `rollback` works then.

## Describing a release

Each release has a folder of its own name, as in [example/releases](example/releases):

- `files/` has its factory files. Only a release that's upgraded to needs this.
- `factory.sha256` lists them. In `files/`, run `find . -type f -exec sha256sum {} + > ../factory.sha256`.
- `release.json` names the release that it `follows`, declares its `folders` as `calibration`,
  `measurements`, `methods` or `other`, and lists its `changes`.

| Change | Effect |
|-|-|
| `{"change": "move", "folder": "cal", "to": "instrument/calibration"}` | It moves all that's in the folder. |
| `{"change": "split", "folder": "methods", "into": [{"names": "*.gc", "to": "methods/gc"}]}` | It sends each file or subfolder that's directly in the folder to the first part that matches its name, by `*` and `?`. The rest stays. |
| `{"change": "retire", "folder": "macros"}` | It removes the folder's factory files, and keeps the customer's under `retired/RELEASE/`. |

`relayout releases example/releases` checks the descriptions and the checksums. A factory file can't be
in a calibration or measurement folder, or at a path where its release needs a folder.

## Limits

The program gives no warning of these, unless one is mentioned.

### Finding the layout

- **A calibration can be taken for a default.** It may have the very path and bytes of a default that
  a later release ships. If anything else in the folder points to the earlier release, the folder is
  refused until you give `--from`. If nothing does, the folder is taken for the later release's, and the
  calibration may be replaced or removed. So check the `Layout:` line, and give `--from` if it's wrong.
  If you notice too late, `rollback` brings the file back.
- **A folder can look finished when it isn't.** That happens if another installer stopped halfway
  through a release that uses a folder's name again, as when two folders swap names. A `Check:` line
  counts the files that this could apply to, and names the first. Before you upgrade, see that the files
  in those folders are of the right kind.
- **A lab's own folder can look like a later release's.** If you add `reports/q.pdf` to the example
  machine, it seems to be halfway to 3.0, and `--to 2.0` is refused. Give `--from 1.0`.
- **A lab's own `.factory` file counts as a default** if it has the very bytes that a release shipped,
  so it's listed as replaced or removed. Rename it first if the lab wants to keep it.
- **An upgrade still counts as done after you restore a backup from before it.** Move `.relayout/` out
  of the data folder when you restore one.

### Owners, permissions and dates

- **A moved folder loses its ACL, and its group can gain access.** The group gets what the ACL's mask
  allowed, and a rollback doesn't bring the ACL back. Save the ACLs with `getfacl -R` first, and set them
  again after an upgrade or a rollback.
- **A moved folder loses its date and its extended attributes,** and a rollback doesn't bring them
  back. Files keep their dates. If the lab sorts its runs by their folders' dates, or uses the
  attributes, note those first and set them again afterwards.
- **A folder that an earlier release added keeps its own owner and permissions** when another is moved
  into it, even in a direct upgrade. The instrument may be unable to write there, or more people may be
  able to read. Check that folder after the upgrade, and mend it with `chown` and `chmod`.
- **A folder that's moved out of a private one is no longer shielded by it.** If `lab` has mode 700 and
  `lab/data` has 755, moving that to `results` opens it to everyone. Give such a folder a stricter mode
  of its own before you upgrade.
- **Anyone who can enter the data folder may read the names of private files in the records.** If the
  names are confidential, run `mkdir -m 700 .relayout` there before the first upgrade, or
  `chmod 700 .relayout` if it exists.

### Finishing a run that stopped

- **A file that has been deleted isn't always named after a stop.** If it's gone from the data folder or
  from the record, the run that finishes the work can report success without it, even for a calibration.
  Keep the output of `rollback --preview` before you roll back, and delete nothing in `.relayout/`.
  After a stop, check that the calibrations in the record's `plan.txt` are all there.
- **A stopped `--carry` doesn't take in a file that's saved again under its own name.** If the record
  holds the older file by then, that one returns to the old layout and is in use. The new one is at
  most said to be "newer than the upgrade". Keep the instrument stopped until the rollback has
  finished, or else copy the new file over the old one afterwards.
- **Finishing with `--from` leaves late files in the old layout.** Those are the ones that were saved
  while the upgrade was stopped. Run `upgrade` without `--from` to move them. That makes a second
  record, so it then takes two rollbacks to get back, and `status` shows how far you are.
- **Files on a second disk can't be moved,** even within that disk, since they go by way of
  `.relayout/`. An upgrade that meets one is undone. A rollback isn't: it exits with 3, and calibrations
  may then be only in the record. Move the files back to the data folder's disk, and run `rollback` again.

### Rolling back

- **A rollback isn't refused because another installer has since gone past its release.** An old folder
  can then return around newer files that are in a folder of the same name. If another installer has run
  since the upgrade, move such files out of the data folder before you roll back.
- **A plain rollback leaves new files in a folder that another was merged into.** After `ir` is merged
  into `uv`, a new infrared calibration stays in `uv`. Run `rollback --carry --preview` first, which names
  such files, and move each to the right folder by hand after the rollback.
- **A file with several old places can't be carried.** If the upgrade merged `old` into `runs`, nothing
  shows which of them a new `runs/r3/t.raw` belongs in. `--carry` is refused, and names each such file or
  empty folder with its places. Move them out of the data folder, run the rollback again, and then put
  each in the right place by hand.
- **A rollback undoes a recalibration if the file had been merged.** The spare returns from the record
  with the old bytes, while the new bytes stay with the other file. Look for `merge` lines in the record's
  `plan.txt`, and copy the newer file over the one that returned.
- **One stray file can decide where `--carry` takes all new work,** if there's no earlier record. With a
  `data/notes.txt` on a 2.0 machine, the example's upgrade begins from 1.0. A new calibration is then
  carried to 1.0's `cal/`, while the others stay in 2.0's folder. If `Layout:` says "halfway" because of
  such a file, move it or give `--from` before you upgrade. Otherwise check `rollback --carry --preview`,
  and if its places are wrong, roll back plainly and move the new work by hand.
- **A rollback can break links.** A link that you mended after the upgrade goes back with its new text,
  and then points to nothing. Look for those with `find . -xtype l` in the data folder, and mend them again.
- **A file that's saved once the old files have begun to return stays where it is,** even in a folder
  whose name has another meaning there. Keep the instrument stopped until the rollback has finished.
- **`--carry` gets very slow if many releases each fold a subfolder back into its parent.** For 200 new
  measurements, its preview took 0.1 seconds after 8 such releases, and 8 seconds after 12. Upgrade a few
  releases at a time with `--to`, or roll back plainly and move the new work by hand.

### Size

Measurements are renamed and not copied, so their size doesn't matter. Taking 200,000 of them through 30
releases needs about 20 seconds and 190 MB of memory, and 20,000 links add about 50 MB. Rolling those back
and carrying as many new ones needs about 40 seconds and 260 MB.

## What's proved, and what's only tested

The proofs are about what the program decides, and which renames it asks for, in a run that doesn't
crash. **It isn't proved that the layout found is the true one,** and the plan, the record and carrying
all rest on that. Nor is it proved that an upgrade or a rollback is never refused needlessly.

Reading the disk is only tested. That covers finding the files, choosing which to read, working out
checksums, and reading the releases and records. It's also only tested what the disk holds afterwards,
and what happens after a crash or beside another program. The same goes for empty folders, for owners
and permissions, and for which links break.

Within those bounds, each point in the lists below is proved.

### Releases

- A file is *protected* just if it's in `retired/`, or its innermost declared folder is for calibration
  or measurements.
- A file goes where the first change that applies sends it, and keeps its name.
- A release is rejected if one of its factory files is protected, or is where the release needs a folder.

The other checks on releases are only tested, and so is matching `*` and `?`.

### The layout, without `--from`

- If a file fits several of the layouts on the `Layout:` line, and they'd give it different places, the
  folder is refused.
- If one of those layouts protects the file, it isn't taken for an earlier or a later one's default.

It's only tested which layouts a file fits, which one it's given, and which are on that line. The
`Check:` lines are only tested too.

### The plan

- The plan covers every file that was found. Two files only count as identical if both were read.
- Each calibration and measurement file, or an identical one, goes where the releases put it.
- So does every other file, unless it has the path and bytes of a factory version or of its `.factory`
  copy. A file is always kept if it wasn't read, or if no release lists its checksum.
- The plan leaves just those files, the target's factory files, and the `.factory` copies. It moves no
  file onto another, or onto a folder.
- Stopping at releases on the way gives the same files. That assumes that each stop's layout and defaults
  are recognized, and that the same copies have a folder in their way.
- A copy is planned just where a customer's file ends at a factory file's path, and the copy's name is
  free. It's planned with the target's checksum for that factory file.
- Nothing is installed where a customer's file belongs, or where one needs a folder. But a `.factory`
  file with a factory version's bytes doesn't count as the customer's, even if the lab made it.

It's only tested whether a folder takes a copy's name, unless a customer's file is in that folder, and
that a name of over 255 bytes gets no copy.

### The preview

- The plan that `upgrade` lists is the one that it records.
- Each file has a line with its path, any destination, and a true action, apart from measurements that
  are counted. So has each file that's installed, copies included. With `--all`, there are no other lines.
- Only a factory version is labeled `default`, or said to be replaced or removed.

Printing the lines is only tested. So are the other labels, the counts and the remarks in brackets, and
that `merge` is only said of a customer's file.

### Upgrading and rolling back

- The record lists just what the plan does, and each new factory file is copied into it first.
- The record lists as merged each calibration, measurement or other file of the customer's that's set
  aside.
- On paper, the record's moves give the upgraded files, and the reverse moves give the old ones. That
  assumes that no path was found twice.
- Both commands move all the listed files into the record, and only then to their new paths. A file is
  only skipped if the disk says that it's been dealt with or, in a rollback, is gone.
- A rollback doesn't begin if it finds an edit in a file that it would uninstall, or a newer file where an
  old one has to go.

Saving the record and finding where each file is are only tested. So is noticing a link in a folder's
place, or a new file in a folder whose name is used again. It's also only tested that a merged file's
identical copy is found, and that the upgrade is undone if that has changed.

Some checksums are checked on every run. Each factory file is checked as it's copied into the record,
and so is each file that an upgrade sets aside or a rollback uninstalls. An upgrade's last step is to
check each merged file's identical copy.

### Carrying, for one rollback at a time

- Each file that's planned to be carried is an installed default that goes under `retired/`, or else goes
  into a folder of the old layout. Starting from that layout, the upgrade would keep it and send it back.
- No two of those files end at one path, or one inside another, unless the plan reports a conflict.
- The moves that are handed to the record are saved before anything moves, and are made as above.
- Each file that's handed to the list has a line with both its paths and the right action, apart from
  measurements that are counted.

It isn't proved that any file is carried, because finding the new and edited files, finding each one's
right old place, and handing the plan to the record and the list are only tested. So are the other
conflicts, refusing a conflict, and the list's labels and counts. It's also only tested which layout is
the old one, that a second `--carry` takes the same files on, and that no carried file is taken for an
earlier release's leftover.

### What can be written

- `status`, `preview` and `rollback --preview` only read and lock.
- Apart from the functions that keep its records, the program only makes folders, removes empty ones,
  sets owners and permissions, and renames without replacing.

It's only tested that those functions change nothing outside `.relayout/`.

### How it's tested

`stet prove --thorough` checks the proofs, and `stet test --thorough --scripts` runs the tests. Besides
examples, the tests work in these ways. Those that upgrade a generated machine mostly give `--from`.

- **Plans and upgrades** are compared with a model that applies each release in turn, on generated
  releases. The preview is followed line by line. With many edits, and with files and folders under the
  copies' names, both a direct upgrade and a stop at each release have to give the model's tree.
- **The layout** is identified after each step of a generated installer, which does its jobs in any
  order. If no folder's name is used twice, no file may be misplaced or ambiguous. Otherwise a refusal
  has to name a path that's used twice, and a file may only be misplaced if the folder looks finished and
  `Check:` counts that file. Either way, a default may be refused if another release protects its path.
- **A kill, a power cut or a failing disk** is tried at each file operation of an upgrade, a rollback
  and a carry, on machines where folders swap names. Upgrades and rollbacks get the same on the example,
  and are killed several times in a row on generated machines.
- **Other programs** get in the way. Two runs overlap, files change during a run or while it's stopped,
  and a merged file's identical copy is deleted or changed at points all through an upgrade.
- **Owners and permissions** are followed through each generated release and back, and have to be the
  same after a direct upgrade. Those of a new default are compared with the old one's.
- **The links** that the preview names are compared with those that the disk then shows to be broken.
- **Rollbacks** are tried after a file has been added, a folder has become a link, or the record has lost
  files. A new file is followed through several rollbacks in a row, plain or carrying.
- **Carrying** is compared with a model that searches for old places. After generated new work, the
  tree, the list and any refusal have to be the model's, and the same upgrade has to put each file back.
