// Opening words in the table of old and new numbers. Each scene starts with ten leaves, A to J,
// whose pages read A1 (1r), A2 (1v), B1 (2r) and so on.
import test_tabs { BrowserTab, css }
import server/scenarios { wait }
import ./granting { Room, stray_after_five }
import ./leaves { write }
import ./main { play }
import ./turning { lettered_room }

with scenarios

fn open_numberings(room: Room) -> BrowserTab {
  room.curator.open_tab("/volumes/{room.id}/numberings")
}

fn words(tab: BrowserTab) -> Text { tab.texts(css(".concordance .opening")).join(" ") }

fn rows(tab: BrowserTab) -> List<Text> { tab.texts(css(".concordance tr:has(.change)")) }

test "a curator's table has each leaf's words, and takes in a stray and a correction"
    with test_tabs {
  set_time_limit(2m)
  play(() => {
    room = lettered_room()
    tab = open_numberings(room)
    expect tab.is_visible("This volume has never been renumbered.") and words(tab) == ""
    room.rebind(stray_after_five)
    wait(3s)
    expect words(tab) == "A1 B1 C1 D1 E1 Blank F1 G1 H1 I1 J1"
    expect rows(tab)[4..7] == ["5 5 E1", "— 6 Blank Inserted", "6 7 F1 Renumbered"]
    write(room.curator, room.id, 11, " \n", "K2")
    wait(3s)
    expect rows(tab)[5] == "— 6 K2 Inserted"
  })
}

test "a leaf that's been taken out has no words, and isn't called blank" with test_tabs {
  set_time_limit(2m)
  play(() => {
    room = lettered_room()
    _ = room.curator.send(Server.leaves.append(room.id))
    room.rebind([1, 2, 3, 4, 5, 6, 7, 8, 9, 10])
    tab = open_numberings(room)
    expect words(tab) == "A1 B1 C1 D1 E1 F1 G1 H1 I1 J1" and rows(tab)[10] == "11 — Taken out"
  })
}
