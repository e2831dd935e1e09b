// What a user chooses about a job.

pub type Positive = Int where it >= 1

pub data Policy {
  // How many runs may be unfinished at once.
  max_running: Positive = 1,

  // The most occurrences that one tick reads, and the most decisions that it returns.
  batch_size: Positive = 1000,
}
