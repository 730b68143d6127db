import ../picture/hour { Hour }
import ../rules/chart { Chart }
import ../rules/design { Design }
import ../rules/forest { Height }
import ../rules/game { Game }
import ../rules/made { Made, Name }

pub data Puzzle {
  // Best scores are saved under the name, so a puzzle that's redrawn needs a new one.
  name: Text,
  advice: Text,
  // The fewest changes that win.
  par: Int,
  level: Height,
  highest_level: Height,
  hour: Hour = :morning,
  chart: Text,
}

fn Puzzle.read_chart(self) -> Chart {
  chart.read(@chart, @highest_level) catch _ { panic("a puzzle's chart can't be read") }
}

// Every forest begins as last year's flood left it, with its pools full.
pub fn Puzzle.start(self) -> Game {
  Game.start(@read_chart(), @highest_level, @level)
    else panic("a puzzle starts with a dolphin stranded")
}

pub fn Puzzle.design(self) -> Design {
  Design.from_chart(@read_chart(), @level) else panic("a puzzle breaks the maker's limits")
}

pub fn Puzzle.as_made(self) -> Made {
  Made { name: Name.of(@name) else panic("a puzzle's name is too long"), design: @design() }
}
