# Notes

## Open questions

- **Should a rollback be refused once another installer has taken the folder past its release?** That's a
  limit of rule 19. If such an installer adds a new `work`, what's in it by the next upgrade isn't new to
  that upgrade, and if it finished, a carry finds later files already at their old places. The record
  before knows nothing of that release, so rolling it back brings the old `work` back around them.
- **Should a folder that one release adds take the owner of one that a later release moves into it?** In
  turn it's already there, and keeps its parent's. So by rule 20 a direct upgrade gives that too, and the
  instrument may then be unable to write there, with no warning.

## Rules that must always hold

1. Every calibration and measurement file survives, byte for byte.
2. A file is only replaced or taken away if it matches a factory version. Edits are kept.
3. Going straight to a release gives the same tree as applying each release in turn.
4. Looking changes nothing: `status`, `preview` and `rollback --preview` never write.
5. Wherever an upgrade or a rollback stops, no file is lost or altered, and it can be finished or
   undone.
6. A rollback puts back the folder as it was, and destroys nothing that was made since.
7. If it isn't clear where a file belongs, the upgrade is refused before anything changes. The limit
   is a folder that only looks finished, as a stopped installer can leave one where a name is used
   again. It's taken as finished, with a `Check:` line, and if it wasn't, some files end up in the
   wrong folder.
8. A rollback never silently leaves a new calibration where another folder's files belong, unless
   it's saved in the rollback's last stage.
9. What's a calibration or measurement in a reported layout is never replaced or removed as a default.
   A default that's still waiting to be moved out of a calibration folder counts as a default.
10. The preview accounts for each link that the upgrade breaks.
11. No release ships a file in a protected folder. Templates go in a subfolder that's declared `other`.
12. The program never chooses between two different files for one path. It names both, and changes
    nothing.
13. The same upgrade would put each file that a rollback carries back where the rollback found it.
14. A rollback's list accounts for every file that it carries or retires.
15. Each `.factory` copy that's added has exactly the bytes that the target release ships.
16. No file of the customer's is altered or displaced to make room for a copy.
17. The preview lists every copy that the upgrade adds.
18. An upgrade never succeeds having set aside the only copy of a calibration or measurement that it
    merged.
19. No series of rollbacks leaves a new calibration in an older, different folder of the same name,
    unless it's saved in a rollback's last stage.
20. Each declared folder ends with the same owner and permissions, whether the upgrade is direct or
    release by release.

## Other rules

Layouts
- `--from` is optional. Without it, a file with a factory file's path and bytes is a sign of that
  release, as is a folder with one of its names. If that's really the customer's, and nothing else
  points to the true release, the layout is wrong with no warning. That's a limit of rules 1 and 3: a
  calibration may be set aside in the record, or an old default be kept as a calibration.
- A folder's layout is the shortest span of releases that its files fit. If a file fits two of them
  that would give it different places, as when a folder's name was used twice, `--from` is needed.
- It's also needed if the files fit one release, but a missing folder or default, or a folder that
  should be gone, suggests that an installer stopped halfway, and a file's place depends on that.
- A file with a factory file's path and bytes may still be a calibration, a measurement or a copy
  that the last upgrade put there. If that would give it another place, or save it from being
  removed, it's kept or `--from` is needed.
- So it's needed if a reported layout protects a file that any later release would take for a default,
  even one beyond the target.
- A file at a path that an earlier release emptied counts as left over, and the next upgrade moves it,
  unless a release has started that folder afresh.
- A folder is never taken to an earlier release, except by `rollback`. `--from` can't name a release
  before the last recorded upgrade, and the releases have to include that upgrade's.

Releases
- They have to form one unbroken line, and each has to say what becomes of every earlier folder.
- The first change that applies to a file decides, so list inner folders first. Patterns match case.
- The innermost declared folder gives a file its kind. No change may take a file out of calibration
  and measurement folders, except to `retired/`, where nothing is ever touched again.
- When a folder is moved or split into its own subfolder, what's already in there stays.

Files
- Where the customer's file or link ends at a factory file's path, the factory's version is installed
  beside it, as a copy with `.factory` added to its name. There's no copy if a file, link or folder of
  the customer's or the release's ends under that name, or if the name would be over 255 bytes.
- A copy that hasn't been edited is a default, so a later upgrade replaces it, or removes it if none is
  due there any more. So is any `.factory` file with a release's very bytes, whoever made it. With other
  bytes, it's the customer's own file.
- A release's changes apply to a copy by its own name, so `*.gc` doesn't match it. Its bytes are no
  sign of a layout.
- A factory file or a copy that's missing is installed again.
- Identical files that belong at one path become one, and the spare goes into the record. If the other
  is gone or differs before the upgrade ends, the upgrade is undone, and both are named by their old paths.
  That goes for any file of the customer's. In an older build's record, it needs the record's plan.txt.
- The customer's empty folders are carried along. A release's own come and go with it.
- At each release on the way, a new folder gets the owner and permissions of the one that it's moved or
  split from, whether or not files go there. Of several, the first listed that exists decides. With none,
  it gets those of a folder that gives it a subfolder of the same name, or else its parent's.
- A folder that's already there keeps its own, unless the release empties it and sends it another. Added
  defaults get their folder's. ACLs aren't carried.
- A replaced default keeps the old file's owner, group, and read and write permissions. Of several old
  files, the one that's already at its path decides, or else the first. It's a program just if the
  factory's file is. If the old one wasn't, its owner and whoever may read it may run it.
- If a folder or a replaced default can't be given its owner and permissions, there's a warning.
- A symbolic link is moved like a file, and is never followed or rewritten. If an upgrade or a
  rollback would have to change what's behind one, it's refused.
- A link's target outside the data folder, or behind another link, is taken to be there. An absolute
  link is into the data folder if it begins with that folder's real path, or with the absolute path
  that the command line gives for it.
- A link to a folder has to lead to wherever that folder's contents go, or for a split, the rest of
  them. A link to a file may lead to the identical copy that it's merged with.
- The preview of a stopped upgrade is the one that was saved, and lists all, as with `--all`.
- All of the data folder has to be readable. Files move by way of `.relayout/`, so moving one
  that's on another disk fails, even within that disk, and is undone.

Upgrades and rollbacks
- An upgrade that fails undoes itself if it can. One that was killed has to be finished or rolled
  back before the folder can go to another release.
- Each rollback undoes one upgrade, the latest first. Moved files go back with any edits, and files
  and folders that were made since stay where they are, unless it has `--carry`.
- A folder is reused if the upgrade moves all that's directly in it away, and the new layout has a
  folder of that name. A new file there would be in the wrong folder on one side, so an upgrade or a
  rollback that finds one doesn't go on until it has been moved out. That leaves out a file that's
  saved once a rollback is putting the old ones back.
- A folder that the upgrade adds is reused too, with all that's in it, if any earlier release had one of
  that name whose files now belong elsewhere. It's added if the layout that `--carry` goes to lacks it, or
  the release that the upgrade before reached does. In a folder that the upgrade adds or sends another
  to, the name of such an older subfolder counts even if the customer makes it.
- The same goes for a mixed folder: one that a split has partly emptied, in this upgrade or an earlier
  release, and that the upgrade sends another folder's files directly into. It includes the subfolders
  that the release doesn't declare, and keeps its own owner and permissions. If all that a folder has
  lost is a declared subfolder, only a new file under that subfolder's name counts. A folder that
  gets another's files but isn't split takes new files through a plain rollback.
- Which folders are reused or mixed is saved in the record, so a record from a build that didn't
  save that is rolled back without the check. Added folders are checked wherever `--carry` would work.
- A plain rollback is refused while a file that the upgrade installed has been edited, or something new is
  where an old file has to go. An edit during the rollback stays in place, and stops it halfway.
- Records are never deleted. A rollback names each old file that someone has deleted, from the folder
  or from the record, and goes on without it.
- A second run on the same folder is refused and doesn't wait, unless both only look.

Carrying new work back
- What's new goes by the upgrade's plan, so a file that was saved while the upgrade ran counts as new.
- If `Layout:` named several layouts that fit equally well, the first is the old one. But it's never
  one before the release that the latest earlier upgrade reached, unless that has been rolled back.
- A new file that the upgrade would remove as a factory version has no old place, and stays. If the old
  default returns to the path that it would have had, the rollback is refused.
- The declared folder that offers a path is the innermost one. A path that the upgrade would refuse,
  such as one where it would stop protecting a calibration, isn't an old place. Nor is one where,
  without `--from`, it would take the file for an earlier release's leftover, by its path or its bytes.
- A link that has replaced a folder which the upgrade put files in isn't carried, and is refused.
- A new empty folder with several old places is refused as a file is. A folder that's already at a new
  one's old place, or that returns there, keeps its own owner and permissions.
- Any other folder that has to be made gets those of the folder that its files come from, or else of
  the nearest one above it that's there.
- With `--carry`, a new file in a reused or mixed folder only stops the rollback if it has no old place.
- The run that finishes a stopped `--carry` lists all that was carried. It also takes in what has been
  saved or edited since, unless the old files had begun to return. A file that's saved while the last
  run is under way stays where it is.
