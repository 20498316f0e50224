// Sleeping, for islands and for readers.
import tasks

pub fn sleep(time: Duration) {
  if tasks.sleep(time) is not :woke { panic("this program cancels nothing, and sets no deadline") }
}
