// What was found about a plan, and the class that it puts the plan in.

pub type Class = recovered | corrupted | hung | crashed

// Lines count from 1.
pub type Finding =
  | bus_idle
  | held_clock_in_trace(line: Int)
  | held_clock_in_real_time
  | outlasted_time_limit
  | went_backward(line: Int)
  | unreadable(line: Int)
  | wrong_byte(line: Int)
  | left_clock_low
  | left_data_low
  | no_trace
  | exit_code(Int)
  | signal(Int)
  | wanted_terminal

pub fn Finding.class(self) -> Class {
  match self {
    :bus_idle => :recovered
    :held_clock_in_trace(_) | :held_clock_in_real_time | :outlasted_time_limit => :hung
    :went_backward(_) | :unreadable(_) | :wrong_byte(_) => :corrupted
    :left_clock_low | :left_data_low | :no_trace => :corrupted
    :exit_code(_) | :signal(_) | :wanted_terminal => :crashed
  }
}

pub fn Finding.reason(self) -> Text {
  match self {
    :bus_idle => "left the bus idle"
    :held_clock_in_trace(line) => "held the clock low past its deadline, by line {line}'s timestamp"
    :held_clock_in_real_time => "held the clock low past its deadline, in real time"
    :outlasted_time_limit => "was still running at the time limit"
    :went_backward(line) => "line {line}'s timestamp is earlier than the previous line's"
    :unreadable(line) => "line {line} isn't a trace line"
    :wrong_byte(line) => "line {line}'s byte was seen wrong"
    :left_clock_low => "left the clock low"
    :left_data_low => "left the data line low"
    :no_trace => "printed no trace"
    :exit_code(code) => "exited with code {code}"
    :signal(number) => "was ended by signal {number}"
    :wanted_terminal => "tried to use the terminal"
  }
}
