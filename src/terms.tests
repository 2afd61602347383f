import test_tabs { BrowserTab, css }
import server/scenarios
import ../share/outcomes { Place }
import ../share/visible { Typed }
import ./door
import ./main { play }
import ./people { invited }
import ./team { Team, at_rest, door_opens, swinging, unclamping }

with scenarios

fn listed(tab: BrowserTab, list: Str) -> List<Text> {
  tab.texts(css("section[aria-label={list}] .term b"))
}

test "a programmer adds, renames and removes states and events" with test_tabs {
  play(() => {
    team = Team()
    tab = team.open(team.giulia, "outline")
    tab.type("New state", " Clamping ")
    tab.click("Add state")
    tab.click("Change Door opens")
    tab.click("Rename or describe")
    tab.type("Name", "Guard opens")
    tab.click("Save")
    tab.click("Change Swinging")
    tab.click("Remove…")
    tab.click("Remove")
    expect listed(tab, "States") == ["At rest", "Unclamping", "Clamping"]
    expect listed(tab, "Events") == ["Change asked", "Guard opens"]
  })
}

test "a name can't be in a list twice, however it's typed" with test_tabs {
  play(() => {
    team = Team()
    tab = team.open(team.giulia, "outline")
    tab.type("New event", " DOOR opens")
    tab.click("Add event")
    expect tab.is_visible("“DOOR opens” is already in this list.")
    expect team.rename(team.giulia, swinging, "Swinging", "at rest") fails e and e.kind is :invalid
    team.rename(team.giulia, swinging, "Swinging", "SWINGING")
  })
}

test "nor with an extra space between its words" with test_tabs {
  play(() => {
    team = Team()
    tab = team.open(team.giulia, "outline")
    tab.type("New event", "Door  opens")
    tab.click("Add event")
    expect listed(tab, "Events") == ["Change asked", "Door opens"]
  })
}

test "a new name has to be visible, and is compared and saved without its outer spaces"
    with test_tabs {
  play(() => {
    team = door.with_door_column()
    tab = team.open(team.giulia, "outline")
    for (typed, refusal) in [
      ("\u{3164}", "Enter a name."),
      (" swin\u{ad}ging ", "“swin\u{ad}ging” is already in this list."),
      ("  Parked ", ""),
    ] {
      tab.type("New state", typed)
      tab.click("Add state")
      expect tab.texts(css(".field-error")).join("") == refusal
    }

    expect team.sheet().outline.states.map(it => it.name)
      == ["At rest", "Swinging", "Clamping", "Paused", "Parked"]
  })
}

type TypedName = List<Typed> where 1 <= it.size <= 3

// Adding and renaming both get their term from `checked_term`.
test "a name is refused just if another has the same words" (
  words: TypedName,
  is_broken: Bool,
  has_more: Bool,
) {
  typed = words.map(it => it.text()).join(if is_broken { "\n" } else { "" })
  plain = words.map(it => it.word.text).join(" ") + (if has_more { " again" } else { "" })
  (first, second) = each((typed, plain), (plain, typed))
  listed_term = Term { id: 1, name: Name.of(unicode.upper(first)) else panic("it's short") }
  wording = Wording { name: Name.of(second) else panic("it's short") }
  expect (checked_term([listed_term], 2, wording) fails _) == not has_more
}

expect checked_term([], 1, Wording { name: each("\u{ad}", "\u{200e} ") }) fails _

test "the rest state can only be removed once another has its place" with test_tabs {
  play(() => {
    team = Team()
    removing = Server.terms.remove(team.id, Seen.of(team.usage(at_rest)))
    expect team.giulia.send(removing) fails e and e.message.starts_with("This is the rest state.")
    expect team.giulia.send(Server.terms.set_rest(team.id, door_opens)) fails e
      and e.kind is :not_found

    tab = team.open(team.giulia, "outline")
    tab.click("Change Swinging")
    tab.click("Make this the rest state")
    expect tab.texts(css(".term:has(.badge) b")) == ["Swinging"]
    team.giulia.send(removing)
  })
}

test "states can be put in order" with test_tabs {
  play(() => {
    team = Team()
    team.giulia.send(Server.terms.move(team.id, swinging, unclamping))
    team.giulia.send(Server.terms.move(team.id, at_rest, none))
    expect listed(team.open(team.marco, "outline"), "States")
      == ["Swinging", "Unclamping", "At rest"]
  })
}

test "a list that's full says so" {
  play(() => {
    team = Team()
    for n in 4..=51 {
      adding = Server.terms.add(team.id, :state, Wording { name: "Step {n}" })
      expect (team.giulia.send(adding) fails e and e.message.contains("50 states")) == (n == 51)
    }
  })
}

test "a reader sees the lists, and can't change them" with test_tabs {
  play(() => {
    (team, (rita, _)) = (Team(), invited("rita"))
    tab = team.open(rita, "outline")
    expect listed(tab, "Events") == ["Change asked", "Door opens"]
    expect not tab.is_visible("Add state") and not tab.is_visible("Change Swinging")

    adding = Server.terms.add(team.id, :state, Wording { name: "Jammed" })
    expect rita.send(adding) fails e and e.kind is :forbidden
    expect team.rename(rita, swinging, "Swinging", "Jammed") fails e and e.kind is :forbidden
    for call in [
      Server.terms.move(team.id, swinging, none),
      Server.terms.set_rest(team.id, swinging),
      Server.terms.remove(team.id, Seen.of(team.usage(swinging))),
    ] {
      expect rita.send(call) fails e and e.kind is :forbidden
    }
  })
}

test "a programmer is told why a state is locked, and an engineer what would go with it"
    with test_tabs {
  play(() => {
    team = Team()
    team.settle(at_rest, door_opens, :goes_to(swinging))
    team.propose(team.giulia, Place { state: swinging, event: door_opens }, :stays)
    team.propose(team.marco, Place { state: swinging, event: door_opens }, :goes_to(at_rest))
    (giulia, marco) = (team.open(team.giulia, "outline"), team.open(team.marco, "outline"))
    giulia.click("Change Swinging")
    expect giulia.texts(css("[role=menuitem]")) == []
    expect giulia.texts(css(".locked")) == [
      "An agreed outcome mentions this, so only a mechanical engineer can rename or remove it.",
      "This sequence has an agreed outcome, so only a mechanical engineer can change its rest state.",
    ]
    marco.click("Change Swinging")
    marco.click("Remove…")
    expect marco.is_visible("1 agreed outcome and 2 proposals will go with it.")
  })
}

test "a state is moved by the keys, and its new place is saved" with test_tabs {
  play(() => {
    team = Team()
    tab = team.open(team.giulia, "outline")
    tab.focus(css("section[aria-label=States] li:nth-child(3) > button"))
    for key in ["space", "up", "space"] { tab.press(key) }
    expect listed(tab, "States") == ["At rest", "Swinging", "Unclamping"]
    expect team.sheet().outline.states.map(state => state.id) == [at_rest, swinging, unclamping]
  })
}

test "a combination's discussion says that its outcome went with its target" with test_tabs {
  play(() => {
    team = Team()
    team.settle(at_rest, door_opens, :goes_to(swinging))
    team.remove(team.marco, swinging)
    tab = team.open(team.giulia, "grid/{at_rest}/{door_opens}")
    expect tab.is_visible("Unanswered. Nothing has been agreed.")
    expect tab.texts(css("aside li"))[2]
      == "marco took back an agreement · now Goes to Swinging, since “Swinging” was removed"
  })
}

test "a removal ends a cell's proposal, its objection and its agreement, in that order"
    with test_tabs {
  play(() => {
    (team, place) = (door.with_door_column(), door.start_in(door.at_rest))
    team.agree(team.marco, place)
    team.propose(team.paolo, place, :goes_to(door.swinging), "Slowly")
    team.object(team.elena, place, "The arm hits the door", "paolo")
    tab = team.open(team.marco, "outline")
    tab.click("Change Swinging")
    tab.click("Remove…")
    expect tab.is_visible("1 agreed outcome, 2 proposals and 1 objection will go with it.")
    tab.click("Remove")

    since = "Goes to Swinging, since “Swinging” was removed"
    expect team.cell(place).history[4..].map(it => "{it.actor} {it.deed.name}: {it.detail}") == [
      "marco withdrew: {since}",
      "marco lifted: elena's objection to {since}",
      "marco took_back: {since}",
    ]
  })
}
