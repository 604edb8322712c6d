# Notes

## Rules that must always hold

README.md's [Limits](README.md#limits) say more of each limit that's named here.

1. Every calibration and measurement file survives, byte for byte. So an upgrade never succeeds having
   set aside the only copy of one that it merged. And what's a calibration or measurement in a reported
   layout is never replaced or removed as a default, though a default that's still waiting to be moved
   out of a calibration folder counts as a default. The limit is a layout that's wrongly identified, where
   a calibration may be set aside in the record.
2. A file is only replaced or taken away if it matches a factory version. Edits are kept, and no file of
   the customer's is altered or displaced to make room for a `.factory` copy.
3. Going straight to a release gives the same tree as applying each release in turn, and each declared
   folder ends with the same owner and permissions. The limit is a layout that's wrongly identified,
   where an old default may be kept as a calibration.
4. Looking changes nothing: `status`, `preview` and `rollback --preview` never write.
5. Wherever an upgrade or a rollback stops, no file is lost or altered, and it can be finished or
   undone. The limits are that a file which someone has deleted may go unmentioned after a stop, and that
   a rollback which meets a second disk stays halfway until those files are moved back.
6. A rollback puts back the folder as it was, and destroys nothing that was made since. The limit is that
   a moved folder's ACL, date and extended attributes don't come back.
7. The program never guesses. If it isn't clear where a file belongs, the upgrade is refused before
   anything changes. If two different files belong at one path, it names both, and changes nothing. The
   limits are a folder that only looks finished, which gets a `Check:` line, and a file that's saved again
   under its own name while a `--carry` is stopped.
8. No rollback, and no series of them, silently leaves a new calibration where another folder's files
   belong, as in an older, different folder of the same name. There are three limits: a file that's saved
   in a rollback's last stage, a plain rollback where one folder was merged into another that wasn't
   split, and a folder that another installer has since taken past the rollback's release.
9. The same upgrade would put each file that a rollback carries back where the rollback found it.
10. The lists leave nothing out. The preview accounts for each link that the upgrade breaks and each copy
    that it adds, and a rollback's list for each file that it carries or retires.
11. Each `.factory` copy that's added has exactly the bytes that the target release ships.
12. No release ships a file in a protected folder. Templates go in a subfolder that's declared `other`.

## Other rules

### Layouts

- Without `--from`, a file with a factory file's path and bytes is a sign of that release, as is a folder
  with one of its names. The layout is the shortest span of releases that the files fit.
- `--from` is needed if the files fit one release, but a missing folder or default, or a folder that
  should be gone, suggests that an installer stopped halfway, and a file's place depends on that.
- A file with a factory file's path and bytes may still be a calibration, a measurement or a copy that
  the last upgrade put there. If that would give it another place, or save it from being removed by any
  later release, even one beyond the target, it's kept or `--from` is needed.
- A file at a path that an earlier release emptied counts as left over, and the next upgrade moves it,
  unless a release has started that folder afresh.
- A folder is never taken to an earlier release, except by `rollback`. `--from` can't name a release
  before the last recorded upgrade, and the releases have to include that upgrade's.

### Releases

- They have to form one unbroken line, and each has to say what becomes of every earlier folder.
- Changes to inner folders have to be listed first. Patterns match case.
- The innermost declared folder gives a file its kind. No change may take a file out of calibration
  and measurement folders, except to `retired/`, where nothing is ever touched again.
- When a folder is moved or split into its own subfolder, what's already in there stays.

### Files and links

- A customer's link at a factory file's path gets a `.factory` copy, as a file does.
- A release's changes apply to a copy by its own name, so `*.gc` doesn't match it. Its bytes are no
  sign of a layout.
- A factory file or a copy that's missing is installed again.
- An upgrade that's undone over a merge names both files by their old paths. To check a merge in an older
  build's record, it needs that record's plan.txt.
- The customer's empty folders move too. A release's own come and go with it.
- A link is never followed. If an upgrade or a rollback would have to change what's behind one, it's
  refused. That includes a link that has replaced a folder which the upgrade put files in.
- A link's target outside the data folder, or behind another link, is taken to be there. An absolute
  link is into the data folder if it begins with that folder's real path, or with the absolute path
  that the command line gives for it.
- A link to a folder has to lead to wherever that folder's contents go, or for a split, the rest of
  them. A link to a file may lead to the identical copy that it's merged with.
- All of the data folder has to be readable.

### Owners and permissions

- At each release on the way, a new folder gets the owner and permissions of the one that it's moved or
  split from, whether or not files go there. Of several, the first listed that exists decides. With none,
  it gets those of a folder that gives it a subfolder of the same name, or else its parent's.
- A folder that's already there keeps its own, unless the release empties it and sends it another. Added
  defaults get their folder's.
- A replaced default keeps the old file's owner, group, and read and write permissions. Of several old
  files, the one that's already at its path decides, or else the first. It's a program just if the
  factory's file is. If the old one wasn't, its owner and whoever may read it may run it.
- With `--carry`, a folder that's already at a new one's old place, or that returns there, keeps its own.
  Any other that has to be made gets those of the folder that its files come from, or else of the nearest
  one above it that's there.
- If a folder or a replaced default can't be given its owner and permissions, there's a warning.

### Upgrades and rollbacks

- An upgrade that was killed has to be finished or rolled back before the folder can go to another
  release. Its preview is the one that was saved, and lists all, as with `--all`.
- In a rollback, moved files go back with any edits.
- A plain rollback is refused while something new is where an old file has to go. An installed default
  that's edited during the rollback stays in place, and stops it halfway.
- Records are never deleted. A rollback names each old file that someone has deleted, from the folder
  or from the record, and goes on without it. After a stop, it may not name them (see rule 5).
- An earlier record that's damaged stops `--carry`, but not a plain rollback or an upgrade.
- A second run on the same folder is refused and doesn't wait, unless both only look.

### Folders whose names are used again

- A new file in a reused folder would be in the wrong folder on one side, so an upgrade or a rollback that
  finds one doesn't go on until it has been moved out.
- A folder is reused if the upgrade moves all that's directly in it away, and the new layout has a folder
  of that name.
- A folder that the upgrade adds is reused too, with all that's in it, if any earlier release had one of
  that name whose files now belong elsewhere. It's added if the layout that `--carry` goes to lacks it, or
  the release that the upgrade before reached does. In a folder that the upgrade adds or sends another
  to, the name of such an older subfolder counts even if the customer makes it.
- So is a mixed folder: one that a split has partly emptied, in this upgrade or an earlier release, and
  that the upgrade sends another folder's files directly into. It includes the subfolders that the release
  doesn't declare, and keeps its own owner and permissions. If all that a folder has lost is a declared
  subfolder, only a new file under that subfolder's name counts.
- A record from a build that didn't save its reused and mixed folders is rolled back without that check.
  Added folders are checked wherever `--carry` would work.

### Carrying new work back

- What's new goes by the upgrade's plan, so a file that was saved while the upgrade ran counts as new.
- If `Layout:` named several layouts that fit equally well, the first is the old one. An earlier upgrade
  that has been rolled back doesn't limit how far back new work goes.
- A new file that the upgrade would remove as a factory version has no old place, and stays. If the old
  default returns to the path that it would have had, the rollback is refused.
- The declared folder that offers a path is the innermost one. A path that the upgrade would refuse,
  such as one where it would stop protecting a calibration, isn't an old place. A file can be taken for
  a leftover by its bytes as well as by its path.
- The run that finishes a stopped `--carry` needn't be given that option, and lists all that was carried.
  It also takes in what has been saved or edited since, unless the old files had begun to return, or the
  record already holds a file of that name (see rule 7). A file that's saved while the last run is under
  way stays where it is.
