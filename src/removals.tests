import tasks

with Waiting = mailbox.new()

const removal = Removal.close("c", false)

test "a removal that main never takes, or takes and never answers, isn't reported as made" {
  if each(false, true) { Waiting.close() }
  outcome = tasks.cancel_when(
    () => ask_main(removal),
    () => {
      _ = tasks.sleep(1s)
      if each(false, true) { _ = Waiting.try_receive() }
      _ = tasks.sleep(1s)
    },
  )

  expect outcome == :refused(:down)
}
