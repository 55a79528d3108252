// What each key does.
import extra/tui { Key }
import ./app { Action }

pub const phrase_hints = [
  "arrows cursor  l r place a foot  s h p t step hop point touch  [ ] turn",
  ", . count  x erase  m mirror  q quit",
]

pub table phrase_action(key: Key) -> Action? {
  :up                      => :draw(:move_cursor(:front))
  :down                    => :draw(:move_cursor(:back))
  :left                    => :draw(:move_cursor(:left))
  :right                   => :draw(:move_cursor(:right))
  :char(',')               => :draw(:previous)
  :char('.')               => :draw(:next)
  :home                    => :draw(:first)
  :end                     => :draw(:last)
  :char('l')               => :draw(:place(:left))
  :char('r')               => :draw(:place(:right))
  :char('o')               => :draw(:hold)
  :char('s')               => :draw(:mark(:step))
  :char('h')               => :draw(:mark(:hop))
  :char('p')               => :draw(:mark(:point))
  :char('t')               => :draw(:mark(:touch))
  :char('[')               => :draw(:turn(-1))
  :char(']')               => :draw(:turn(1))
  :char('f')               => :draw(:swap_foot)
  :enter                   => :draw(:move_here)
  :char('x') or :backspace => :draw(:erase)
  :char('m')               => :mirror
  else                     => none
}
