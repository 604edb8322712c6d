# Notes

## Open questions

- **May a release ship a calibration file?** SPEC.md says both that calibration files always
  survive and that unedited factory files are replaced. Here a release that lists a factory file
  directly in a calibration or measurement folder is rejected. Templates go in a subfolder that the
  release declares as `other`.
- **Which of two different files wins when both belong at one path?** The program can't know which
  calibration is the right one, so it names both and changes nothing.

## Rules that must always hold

1. Every calibration and measurement file survives, byte for byte.
2. A file is only replaced or taken away if it matches a factory version. Edits are kept.
3. Going straight to a release gives the same tree as applying each release in turn.
4. Looking changes nothing: `status` and `preview` never write.
5. Wherever an upgrade or a rollback stops, no file is lost, and it can be finished or undone.
6. A rollback puts back the folder as it was, and destroys nothing that was made since.
7. If it isn't clear where a file belongs, the upgrade is refused before anything changes.
