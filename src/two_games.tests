// What's saved when two games run at once, as when one is left open while she plays another.
import bytes
import sim
import server/scenarios { read_file_bytes, set_disk_fault, wait, write_file }
import ./entry { Saved }
import ./game { Diary, Game }
import ./machine { Exit, come_back, coming_back, end, on_a_new_machine, play, press, quit, start }
import ./samples { shortest_keys }
import ./screens { says, says_all }

test "two games keep each other's records, and the walks that only the other has changed"
    with scenarios {
  on_a_new_machine(() => {
    (first, second) = (start("--seed 1"), start("--seed 1"))
    _ = press(first, "{shortest_keys}\rddd")
    expect quit(first) == 0
    _ = press(second, "n d pdddsaassds")  // A look at world 2 doesn't change it.
    expect quit(second) == 0

    come_back(game => {
      expect says_all(press(game, ""), ["World 1:", "That took 10 steps", "Record: ★★★ in 8."])
      expect says_all(press(game, "n"), ["World 2:", "Steps 3 "])
    })
  })
}

test "a game doesn't save a walk again after another game has changed it" with scenarios {
  on_a_new_machine(() => {
    first = start("--seed 1")
    _ = press(first, "d")
    wait(1s)
    play("--seed 1", "dd")
    _ = press(first, "ndp")
    expect quit(first) == 0

    expect says_all(coming_back(), ["World 1:", "Steps 3 "])
  })
}

test "two games that save at the same moment lose nothing, in any order" with scenarios {
  on_a_new_machine(() => {
    (first, second) = (start("--seed 1"), start("--seed 1"))
    simulate(only: [], () => {
      sim.set_max_delay(20ms)
      first.type_text("{shortest_keys}\rdddq")
      second.type_text("dddsaassdsnndq")
      expect first.wait_for_exit(1m) == 0 and second.wait_for_exit(1m) == 0
    })

    expect says_all(coming_back("b"), ["finished ★★★ in 8 ", "1 gates, 3 steps", "2 gates, 1 step"])
  })
}

test "a key that takes no step doesn't replace the walk that another game has saved"
    with scenarios {
  keys = each("g", "a", "gr")  // A gate refuses the a.
  on_a_new_machine(() => {
    first = start("--seed 1")
    play("--seed 1", "ssaaww")
    _ = press(first, keys)
    wait(3s)
    screen = press(first, "")
    expect says(screen, "Steps 0 ") and says(screen, "Guided") == (keys == "g")
    expect not says(screen, "Not saved") and quit(first) == 0
    expect says(coming_back(), "The Die Gates 1/1 Steps 6 ")
  })
}

test "her next step saves all of her own walk" with scenarios {
  on_a_new_machine(() => {
    first = start("--seed 1")
    play("--seed 1", "ssaaww")
    _ = press(first, "g")
    wait(3s)
    _ = press(first, "d")
    expect quit(first) == 0 and says(coming_back(), "Guided Gates 0/1 Steps 1 ")
  })
}

test "a game that's alone saves a change that's no step" with scenarios {
  (earlier, later, title) = each(("", "g", "The Die Guided"), ("dd", "rr", "The Die"))
  on_a_new_machine(() => {
    game = start("--seed 1")
    _ = press(game, earlier)
    wait(3s)
    _ = press(game, later)
    expect quit(game) == 0 and says(coming_back(), "{title} Gates 0/1 Steps 0 ")
  })
}

test "starting again doesn't replace another game's walk, and retracing does" with scenarios {
  (keys, steps) = each(("rr", 3), ("u", 2))
  on_a_new_machine(() => {
    first = start("--seed 1")
    _ = press(first, "d")
    wait(3s)
    second = start("--seed 1")
    expect says(press(second, ""), "Steps 1 ")
    _ = press(second, "dd")
    expect quit(second) == 0
    _ = press(first, keys)
    expect quit(first) == 0

    // The gate that refuses an a is beside home.
    expect says(coming_back(), "Steps {steps} ")
    expect says(coming_back("a"), "Gate 1 is shut") == (keys == "u")
  })
}

test "a step that couldn't be saved still counts once she has started again" with scenarios {
  on_a_new_machine(() => {
    first = start("--seed 1")
    play("--seed 1", "ssaaww")
    set_disk_fault(:full)
    for keys in ["d", "rr"] {
      _ = press(first, keys)
      wait(500ms)
    }

    set_disk_fault(:ok)
    expect quit(first) == 0 and says(coming_back(), "Steps 0 ")
  })
}

test "a game doesn't take what its own failed save wrote for another game's walk" with scenarios {
  syncs = each(0..4)
  on_a_new_machine(() => {
    play("--seed 1", "dd")
    game = start("")
    wait(500ms)
    set_disk_fault(:error_after(syncs))
    _ = press(game, "g")
    wait(1s)
    _ = press(game, "rr")
    wait(500ms)
    set_disk_fault(:ok)
    expect quit(game) == 0 and says(coming_back(), "The Die Gates 0/1 Steps 0 ")
  })
}

test "ending a forgotten game doesn't change the seed or the world that she comes back to"
    with scenarios {
  exit = each(Exit.quit, :ctrl_c, :hang_up, :end_of_input)
  (options, keys, last_keys, title) = each(
    ("--seed 2", "wasd", "", "Steps 4 Seed 2 "),
    ("--seed 2", "wasd", "d", "Steps 1 Seed 1 "),
    ("--seed 1", "nn", "", "World 3:"),
  )
  on_a_new_machine(() => {
    first = start("--seed 1")
    wait(3s)
    play(options, keys)
    _ = press(first, last_keys)
    end(first, exit)
    expect says(coming_back(), title)
  })
}

test "a game that keeps trying to save a walk doesn't keep saving its place" with scenarios {
  on_a_new_machine(() => {
    first = start("--seed 1")
    write_file("state/pendulum/seed-1/world-1/in-the-way", "")
    _ = press(first, "d")
    wait(500ms)
    play("--seed 2", "")
    wait(500ms)
    expect quit(first) == 1 and says(coming_back(), "Seed 2 ")
  })
}

table Act          | keys: Str {
  right            | "d"
  left             | "a"
  retrace          | "u"
  guide            | "g"
  restart          | "rr"
  step_and_restart | "wrr"
  next             | "n"
  previous         | "p"
  reopen           | "q"
}

type Player = first | second
type Turns = List<(Player, Act)> where it.size <= 24

// A game in the plain version: its walk in each of two worlds, and the walks that it last read or
// saved there.
data PlainSitting { at: Int = 0, walks: List<Game>, seen: List<Diary> }

fn sitting_from(homes: [Game], logbook: [Diary]) -> PlainSitting {
  walks = [0, 1].map(at => homes[at].replayed(logbook[at]) else panic("she walked it"))
  PlainSitting { walks, seen: logbook }
}

fn saved_walk(number: Int) -> Diary {
  file = read_file_bytes("state/pendulum/seed-1/world-{number}") else return Diary {}
  bytes.try_decode<Saved>(file[4..])?.walk else panic("it's damaged")
}

test "whatever two games do, one replaces a walk that it hasn't seen just if she steps there" (
  turns: Turns,
) with scenarios {
  set_time_limit(120s)
  homes = [Game.new(1, 1), Game.new(1, 2)]
  on_a_new_machine(() => {
    var logbook: List<Diary> = [Diary {}, Diary {}]
    var games = [start("--seed 1"), start("--seed 1")]
    var sittings = [sitting_from(homes, logbook), sitting_from(homes, logbook)]
    for (player, act) in turns {
      edit game = games[Int(player)]
      edit sitting = sittings[Int(player)]
      if act is :next and sitting.at == 1 { continue }

      game.type_text(act.keys)
      before = copy sitting.walks[sitting.at]
      var walk = copy before
      match act {
        :right => walk.steer(:right)
        :left => walk.steer(:left)
        :retrace => walk.retrace()
        :guide => walk.toggle_guide()
        :step_and_restart => walk.steer(:up)
        :restart | :next | :previous | :reopen => {}
      }

      (has_stepped, is_changed) = (walk.steps > before.steps, walk.diary != before.diary)
      if act is :restart | :step_and_restart { walk = homes[sitting.at] }
      at = sitting.at
      is_known = logbook[at] == sitting.seen[at] or logbook[at] == walk.diary
      if has_stepped or ((is_changed or walk.diary != before.diary) and is_known) {
        (logbook[at], sitting.seen[at]) = (walk.diary, walk.diary)
      }

      sitting.walks[at] = walk
      if act is :next | :previous { sitting.at = Int(act is :next) }
      if act is :reopen {
        expect game.wait_for_exit(1s) == 0
        (game, sitting) = (start("--seed 1 --world 1"), sitting_from(homes, logbook))
      }

      wait(500ms)
      expect [1, 2].map(saved_walk) == logbook
    }

    for game in games { expect quit(game) == 0 }
    expect [1, 2].map(saved_walk) == logbook
  })
}

// Each of these leaves her at home, so what it does is the same in any world.
table Doing  | keys: Str | is_playing: Bool {
  walk       | "drr"     | true
  guide      | "gr"      | true
  go_on      | "n"       | true
  go_back    | "p"       | true
  visit      | "np"      | true
  look       | " d "     | false
  read       | "bsb"     | false
  stay       | "b\r"     | false
  do_nothing | "urx"     | false
}

type Visit = does(Doing) | ends(Exit, next_seed: Seed)
type Seed = Int where 1 <= it <= 2
type Visits = List<(Player, Visit)> where it.size <= 12

test "whatever two games do, she comes back to where she last started or played" (visits: Visits)
    with scenarios {
  set_time_limit(120s)
  on_a_new_machine(() => {
    var games = [start("--seed 1"), start("--seed 2")], places = [(1, 1), (2, 1)]
    var last_seed = 2, present_worlds = Map.of_pairs([(1, 1), (2, 1)])
    for (player, visit) in visits {
      edit game = games[Int(player)]
      edit place = places[Int(player)]
      match visit {
        :does(doing) => {
          game.type_text(doing.keys)
          if doing.is_playing and not (doing is :go_back and place.1 == 1) {
            place.1 += Int(doing is :go_on) - Int(doing is :go_back)
            (last_seed, present_worlds[place.0]) = place
          }
        }
        :ends(exit, _) => end(game, exit)
      }

      wait(500ms)
      expect says_all(coming_back(), ["World {present_worlds[last_seed]}:", "Seed {last_seed} "])
      if visit is :ends(_, seed) {
        (game, place, last_seed) = (start("--seed {seed}"), (seed, present_worlds[seed]), seed)
      }
    }

    for game in games { expect quit(game) == 0 }
  })
}
