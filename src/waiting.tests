import system { FakeDisk }
import ./plan_text

with Fs, Disk, FileInfo, FileControl = FakeDisk.new()

// Locks belong to an open file, so two of these stand for two processes.
fn two_processes() -> (World, World) {
  sites = "island A 1 0\nisland B 1 0\nisland C 1 0"
  world.create("w", plan_text.parse("seed 1\nseasons 1\n{sites}"))
  (World.open_to_run("w"), World.open_to_run("w"))
}

test "a lock that's gone by the time that the island asks whose it is isn't put down to a reader" {
  (own, _) = two_processes()
  var wait = Wait(0, 0s)
  expect wait.explain_locked(own, 1, wait.began) is none
  expect wait.explain_locked(own, 1, wait.began + 1s)
    == "its turn at B's region, which others keep busy"
}
