// Lets a test write a board in JSON.
import json
import ./board { Board }
import ./names { Name }
import ./switch { WrittenSwitch }

pub fn board_of(switches: Str) -> Board {
  written = json.decode<Map<Name, WrittenSwitch>>(switches)
  Board(Map.of_pairs(written.map((name, each) => (name, each.switch()))))
}
