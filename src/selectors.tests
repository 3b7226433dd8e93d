fn picks(kind: Kind, pattern: Str, identity: Identity) -> Bool {
  Selector { group: 0, kind, pattern }.matches(identity)
}

fn controller() -> Identity {
  Identity {
    name: "python3",
    arguments: ["/usr/bin/python3", "-m", "homeassistant"],
    units: ["system.slice", "hass.service"],
  }
}

test "a pattern has to match the whole name, command line or unit" {
  expect picks(:name, "python3", controller()) and picks(:name, "python?", controller())
  expect not picks(:name, "python", controller())
  expect picks(:command, "* -m homeassistant", controller())
  expect not picks(:command, "homeassistant", controller())
  expect picks(:unit, "hass.service", controller()) and picks(:unit, "*.slice", controller())
  expect not picks(:unit, "hass", controller())
}

test "a long name is recovered from the command line, and not guessed from its start" {
  miner = Identity { name: "tracker-miner-f", arguments: ["sh", "/opt/tracker-miner-fs-3"] }
  expect picks(:name, "tracker-miner-fs-3", miner) and picks(:name, "tracker-miner-f", miner)
  expect not picks(:name, "tracker-miner-flickr", miner)
  expect not picks(:name, "vimrc", Identity { name: "vi", arguments: ["editor", "vimrc"] })

  plex = Identity { name: "Plex Media Serv", arguments: ["/opt/Plex Media Server"] }
  expect picks(:name, "Plex Media Server", plex)

  split = Identity { name: "musik-index-gr\u{fffd}", arguments: ["musik-index-größe"] }
  expect picks(:name, "musik-index-größe", split)
}

test "a long name is recovered from a command line that's been rewritten as one text" {
  title = each("/usr/lib/chromium-browser --type=renderer", "chromium-browser --dir=/tmp/x")
  browser = Identity { name: "chromium-browse", arguments: [title] }
  expect picks(:name, "chromium-browser", browser)
  expect not picks(:name, "*renderer", browser)
}

type Letters = Int where 1 <= it <= 30

table Launch | prefix: List<Text> {
  bare       | [""]
  by_path    | ["/opt/My Tools/"]
  as_script  | ["python3", "-u", "./"]
}

table Argument | text: Str {
  flag         | "--quiet"
  word         | "worker"
  path         | "--data=/var/lib/other"
}

test "however a program is started, its name matches it and its arguments don't" (
  letters: Letters,
  launch: Launch,
  rest: List<Argument>,
  is_rewritten: Bool,
) {
  name = "abcdefghijklmnopqrstuvwxyz0123".first_bytes(letters)
  var arguments = copy launch.prefix
  arguments[arguments.size - 1] += name
  for argument in rest { arguments.push(argument.text) }
  identity = Identity {
    name: name.first_bytes(15),
    arguments: if is_rewritten { [arguments.join(" ")] } else { arguments },
  }

  expect picks(:name, name, identity)
  expect not ["{name}?*", "*quiet", "*worker", "*other"].any(other => picks(:name, other, identity))
}

test "a command beats a name, a name beats a unit, and then the earlier selector wins" {
  selectors = [
    Selector { group: 0, kind: :unit, pattern: "hass.service" },
    Selector { group: 4, kind: :name, pattern: "py*" },
    Selector { group: 1, kind: :name, pattern: "python3" },
    Selector { group: 2, kind: :command, pattern: "*homeassistant" },
    Selector { group: 3, kind: :name, pattern: "node" },
  ]
  expect groups_of(matching(selectors, controller())) == [2, 4, 1, 0]
}

const punctuation = `\[]{}!^$.+-(|)/ é`

test "only * and ? are special in a pattern" {
  for kind in Kind.all {
    for one in punctuation.chars {
      for other in punctuation.chars {
        text = "a{one}{other}b"
        identity = Identity { name: text, arguments: [text], units: [text] }
        for pattern in [text, "a{one}*", "a{one}?b", "*{other}b", "a?{other}b"] {
          expect picks(kind, pattern, identity)
        }

        expect not picks(kind, "a{one}{one}{other}b", identity)
      }
    }
  }
}
