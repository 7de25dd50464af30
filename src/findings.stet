// What was found about a plan, and the class that it puts the plan in.

pub type Class = recovered | corrupted | hung | crashed

// Lines count from 1.
pub type Finding =
  | bus_idle
  | held_clock_in_trace(line: Int)
  | held_clock_in_real_time
  | outlasted_time_limit
  | went_backward(line: Int)
  | unreadable(line: Int)
  | wrong_byte(line: Int)
  | left_clock_low
  | left_data_low
  | no_trace
  | exit_code(Int)
  | signal(Int)
  | wanted_terminal

pub fn Finding.class(self) -> Class {
  match self {
    :bus_idle => :recovered
    :held_clock_in_trace(_) | :held_clock_in_real_time | :outlasted_time_limit => :hung
    :went_backward(_) | :unreadable(_) | :wrong_byte(_) => :corrupted
    :left_clock_low | :left_data_low | :no_trace => :corrupted
    :exit_code(_) | :signal(_) | :wanted_terminal => :crashed
  }
}
