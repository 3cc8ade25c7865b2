// The throttle for the next trial, which is also the one whose board is shown.
import ../level { Level }

pub var chosen: Level = 7

// No option begins with its digit, or riding with that key would choose it too.
pub view LevelChoice(label: Str) {
  <select aria-label={label} value={edit @chosen}>
    for choice in 1..=9 {
      <option value={choice}>"Throttle {choice}"</option>
    }
  </select>
}
