// Lets a signal stop a long job between two satellites.
import tasks

pub data Stopped {}

pub fn stop_if_asked() {
  if not tasks.yield_now() { fail Stopped {} }
}
