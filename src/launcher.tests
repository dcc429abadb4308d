fn outcome(status: exec.ExitStatus, is_stopping: Bool) -> Outcome {
  ending(Moment.epoch(), status, is_stopping).outcome
}

test outcome {
  :exited(0), false       => :completed
  :exited(0), true        => :unknown
  :exited(1), false       => :failed
  :exited(1), true        => :unknown
  :killed(9), false       => :failed
  :killed(15), true       => :unknown
  :canceled, true         => :unknown
  :timed_out, false       => :failed
  :timed_out, true        => :failed
  :needs_terminal, false  => :failed
  :not_runnable, false    => :failed
  :failed(:denied), false => :failed
  :failed(:busy), false   => :unknown
}
