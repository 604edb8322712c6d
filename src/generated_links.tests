// The links that the upgrade of a generated machine breaks.
import io
import random
import system
import server/scenarios { main_host, run_command, write_file }
import ./cases { Case, with_case }
import ./generators { pick }
import ./machine { make_link }

// Asks the disk where a path in machine/ leads.
fn real_path(path: Str) -> Text? {
  main_host().run_function(() => io.real_path(system.any_path("machine/{path}")) catch _ { none })
}

// Whether what was at `target`, or the default that replaces it, is now what the link leads to.
// A folder's path ends with a slash.
fn Case.still_leads_to(self, link: Str, target: Str) -> Bool {
  place = @place_of(target)
  found = real_path(@place_of(link)) else return false
  if found != real_path(place) { return false }
  contents = @original.files.get(target) else return true
  shipped = @releases[@releases.size - 1].factory.get(place) else contents
  @after.has("{place}: {contents}") or @after.has("{place}: {shipped}")
}

test "the preview names just the links that the disk then shows to be broken" (seed: u64)
    with scenarios {
  with_case(seed, renews_defaults: seed % 2 == 0, case => {
    var rng = random.new(seed), links = List<(Text, Text, Text)>()
    top = real_path("") else panic("the machine is there")
    write_file("outside", "")
    folders = case.before.filter(entry => entry.ends_with("/"))
    targets = case.original.files.keys() + folders + ["", "../outside", "a/missing"]
    for number in 0..12 {
      (folder, target) = (pick(edit rng, folders + [""]), pick(edit rng, targets))
      up = "../".repeat(folder.count("/"))
      nearby = if target.strip_prefix(folder) is some(rest) and rest != "" {
        Text(rest)
      } else {
        "{up}{target}"
      }

      text = pick(edit rng, [nearby, "{up}../machine/{target}", "{top}/{target}"])
      path = "{folder}link{number}.{pick(edit rng, ["gc", "lc"])}"
      if text == "" { continue }
      make_link(path, text)
      if real_path(path) is not none { links.push((path, text, target)) }
    }

    // A link can be where the releases would stop protecting a file.
    result = run_command("upgrade machine releases --from 0 --all")
    if result.stderr.contains("would stop protecting") { return }
    expect result.exit_code == 0

    broken = links.filter(((path, _, target)) => not case.still_leads_to(path, target)).sorted()
    expect result.stdout.lines().filter(line => line.starts_with("Check: ")).map(line => Text(line))
      == broken.map(
        ((path, text, _)) => "Check: {path} is a link to {text}, and the upgrade will break it"
      )
  })
}
