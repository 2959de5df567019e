#!/bin/sh
# A function that joins calls which never panic can claim that it never panics.
. test/support/importer.sh

five='["car", "card", "care", "cat", "dog"]'

expect_released "A search, a part and a save" 71 <<END
import local/prefixlist { StringList }

fn ship(list: StringList, prefix: Str) -> List<u8> {
  claim never panics

  found = list.prefix_range(prefix)
  list.part(found.start, found.end).save()
}

fn main() { Console.print("{ship(StringList.new($five, 256), "car").size}") }
END

expect_released "A build, a search, a part and a save" 71 <<END
import local/prefixlist { StringList }

fn ship(entries: [Str], prefix: Str) -> List<u8> {
  claim never panics

  list = StringList.new(entries, 256)
  found = list.prefix_range(prefix)
  list.part(found.start, found.end).save()
}

fn main() { Console.print("{ship($five, "car").size}") }
END

expect_released "A load and a part" 5 <<END
import local/prefixlist { StringList }

fn whole(bytes: [u8]) -> StringList {
  claim never panics

  list = StringList.load(bytes)
  list.part(0, list.size)
}

fn main() { Console.print("{whole(StringList.new($five, 256).save()).size}") }
END

expect_released "A part, which is claimed to end" 5 <<END
import local/prefixlist { StringList }

fn whole(list: StringList) -> StringList {
  claim terminates

  list.part(0, list.size)
}

fn main() { Console.print("{whole(StringList.new($five, 256)).size}") }
END

expect_released "A search, a part and a save of constants" "71 71" <<END
import local/prefixlist { StringList }

const built: StringList = StringList.new($five, 256) catch _ { panic("they fit") }
const saved: List<u8> = built.save()
const loaded: StringList = StringList.load(saved) catch _ { panic("it's a saved list") }

fn ship(list: StringList, prefix: Str) -> List<u8> {
  claim never panics

  found = list.prefix_range(prefix)
  list.part(found.start, found.end).save()
}

fn main() { Console.print("{ship(built, "car").size} {ship(loaded, "car").size}") }
END

expect_released "A load and a part of a type that has every code" 1 <<END
import local/prefixlist { SymbolList }

$(id_type u32 4)

fn whole(bytes: [u8]) -> SymbolList<Id> {
  claim never panics

  list = SymbolList<Id>.load(bytes)
  list.part(0, list.size)
}

fn main() { Console.print("{whole(SymbolList<Id>.new([[Id(1)]], 64).save()).size}") }
END

# This one does panic. It has to be refused for its own claim, and not for one of the package's.
cat > src/main.stet <<END
import local/prefixlist { StringList }

fn too_much(list: StringList) -> StringList {
  claim never panics

  list.part(0, list.size + 1)
}

fn main() { Console.print("{too_much(StringList.new($five, 256)).size}") }
END

if stet release > log 2>&1 || ! grep -q '^release: FAILED.* src/main.stet:[46]' log; then
  report "A part that goes past the end should be refused"
fi

exit $status
