fn refusal(text: Str) -> Text {
  _ = parse(text) catch mistake { return mistake.message() }
  "accepted"
}

test "a file has preferences, definitions, growths and comments, in any order" {
  parsed = parse("""
    # The indexer can always start again.
    indexer before media before controller  # lights matter most
    indexer before media

    controller = command "* -m homeassistant"
    controller = unit zigbee.service
    controller grows 1M
    """)
  expect parsed.groups == [
    Group { name: "controller", growth: :amount(1024) },
    Group { name: "media", growth: :percent(25) },
    Group { name: "indexer", growth: :percent(25) },
  ]
  expect parsed.preferences
    == [Preference { first: 2, later: 1 }, Preference { first: 1, later: 0 }]
  expect parsed.selectors == [
    Selector { group: 0, kind: :command, pattern: "* -m homeassistant" },
    Selector { group: 0, kind: :unit, pattern: "zigbee.service" },
    Selector { group: 1, kind: :name, pattern: "media" },
    Selector { group: 2, kind: :name, pattern: "indexer" },
  ]
}

test "a file from a Windows editor has the same names" {
  expect parse("\u{feff}a before b\r\n").groups.map(group => group.name).join(",") == "b,a"
}

test "a cycle is shown without the preferences that only lead to it" {
  expect refusal("x before a before b\nb before c\nc before a")
    == "the preferences are circular: a before b before c before a"
  expect refusal("a before a") == "the preferences are circular: a before a"
  expect refusal("others before a before others")
    == "the preferences are circular: others before a before others"
}

test "a mistake is reported with its line" {
  expect refusal(each("a", "a before", "a after b", "a before b c", "a before before", "a at most"))
    == "line 1: expected A before B, NAME = KIND PATTERN, NAME grows AMOUNT, NAME at most BIAS, "
      + "or others over SIZE"
  expect refusal("\n\"a before b") == "line 2: a quote isn't closed"
  expect refusal("a before ''") == "line 1: a word is empty"
  expect refusal("a = pid 7") == "line 1: expected name, command or unit after ="
  expect refusal("a grows 7") == "line 1: expected a growth such as 50% or 200M"
  expect refusal("a grows 7%\na grows 8%") == "line 2: a already has a growth"
  expect refusal(each("a before b\nc grows 5%", "a before b\nc = name x"))
    == "line 2: no preference mentions c"
  expect refusal("# nothing").starts_with("there are no preferences")
}

test "others has a floor of 50M, unless a line gives another" {
  for (line, floor) in [("", 51_200), ("others over 0M", 0), ("others over 1024G", 1 << 30)] {
    expect parse("{line}\na before others before b").others == Others { group: 1, floor }
  }

  expect parse("over before Others").others is none
}

test "a floor that makes no sense is reported with its line" {
  expect refusal("a before b\na over {each("50M", "5%")}") == "line 2: only others can have a floor"
  expect refusal("others before b\nothers over 50M\nothers over {each("50M", "60M")}")
    == "line 3: others already has a floor"
  expect refusal("others before b\nothers over {each("5%", "50", "-5M", "lots")}")
    == "line 2: expected a size such as 50M"
  expect refusal("{each("a before b", "")}\nothers over 50M")
    == "line 2: no preference mentions others"
}

test "any name may have a cap, and one that has none can go to 1000" {
  cap = each(0, 1, 100, 1000)
  parsed =
    parse("a at most {cap}\na before others before at before most\nothers at most 7\nat at most 8")
  expect parsed.groups.map(group => "{group.name}={group.cap}").join(" ")
    == "most=1000 at=8 others=7 a={cap}"
}

test "a cap that makes no sense is reported with its line" {
  for bias in ["1001", "-5", "10%", "+5", "1.5", "1e2", "10M", "lots", "18446744073709551616"] {
    expect refusal("a before b\na at most {bias}") == "line 2: expected a bias from 0 to 1000"
  }

  expect refusal("a before b\na at most 100\na at most {each(100, 50)}")
    == "line 3: a already has a cap"
  expect refusal("{each("a before b", "")}\njellyfin at most 100")
    == "line 2: no preference mentions jellyfin"
}

type Digit = Int where 0 <= it <= 5

test "just the circular files are refused, and the others give the whole order" (
  head: (Digit, Digit),
  rest: List<(Digit, Digit)>,
) {
  pairs = rest + [head]
  var leads = [[false; 6]; 6]
  for (a, b) in pairs { leads[a][b] = true }
  for via in 0..6 {
    for a in 0..6 {
      for b in 0..6 {
        leads[a][b] = leads[a][b] or (leads[a][via] and leads[via][b])
      }
    }
  }

  parsed = parse(pairs.map(((a, b)) => "{a} before {b}").join("\n")) catch :cycle(names) {
    expect not names.is_empty()
    for at, name in names {
      expect pairs.any(((a, b)) => name == "{a}" and names[(at + 1) % names.size] == "{b}")
    }

    return
  }

  for a in 0..6 { expect not leads[a][a] }
  digits = parsed.groups.map(group => group.name.to_int() else panic("a digit"))
  for first, row in parsed.order() {
    for later, goes_before in row { expect goes_before == leads[digits[first]][digits[later]] }
  }
}

test "each name keeps its own growth, cap and selectors, wherever it falls in the order" (
  drawn: List<Digit>,
  described: Set<Digit>,
) {
  names = Set.of(drawn.map(digit => Int(digit)) + [6, 7]).keys()
  var lines: List<Text> = [names.map(name => "n{name}").join(" before ")]
  for name in names.filter(each => described.any(digit => digit == each)) {
    lines = ["n{name} grows {name}%"] + lines + ["n{name} = unit u{name}", "n{name} at most {name}"]
  }

  parsed = parse(lines.join("\n"))
  expect parsed.groups.size == names.size and parsed.selectors.size == names.size
  for group, name in names.reversed() {
    (percent, cap, kind, pattern) = if described.any(digit => digit == name) {
      (name, name, Kind.unit, "u{name}")
    } else {
      (25, 1000, Kind.name, "n{name}")
    }

    expect parsed.groups[group] == Group { name: "n{name}", growth: :percent(u32(percent)), cap }
    expect parsed.selectors.has(Selector { group, kind, pattern })
  }
}

// Whether a chain leads from one group to another, with no running group in between.
fn is_linked(wishes: Rules, is_running: [Bool], first: Size, later: Size) -> Bool {
  wishes.preferences.any(each => {
    each.first == first
      and (each.later == later
        or (not is_running[each.later] and is_linked(wishes, is_running, each.later, later)))
  })
}

test "in every order of five groups, just the gaps between running groups are implied" {
  possible = List
    .filled_by(5, first => List.filled_by(first, later => Preference { first, later }))
    .flat_map(row => row)
  groups = List.filled_by(5, number => Group { name: "{number}", growth: :percent(0) })
  for chosen in 0..1 << possible.size {
    var preferences = List<Preference>()
    for at, each in possible {
      if (chosen >> at) % 2 == 1 { preferences.push(each) }
    }

    wishes = Rules { groups, preferences }
    for running in 0..32 {
      is_running = List.filled_by(5, group => (running >> group) % 2 == 1)
      expected = possible.filter(each => {
        is_running[each.first]
          and is_running[each.later]
          and not preferences.has(each)
          and is_linked(wishes, is_running, each.first, each.later)
      })

      expect wishes.implied(is_running).sorted_by(each => (each.first, each.later)) == expected
    }
  }
}

test "a unit whose name systemd has escaped is matched as it's spelled" {
  wishes = parse("indexer before vm\n" + `vm = unit 'machine-qemu\x2d1\x2dhaos.scope'`)
  vm = selectors.Identity { name: "qemu", units: [`machine-qemu\x2d1\x2dhaos.scope`] }
  expect selectors.groups_of(selectors.matching(wishes.selectors, vm)) == [0]
}
