// Lets the founder go on typing while a form is being saved. The form holds those keys, and enters
// them once the save ends. If it were refused in mid-sentence, the rest of what's meant for the
// next line would go into the refused one. So a refusal waits until they pause.
import calls

const long_enough_pause = 1500ms

pub helper typing_ahead() {
  pub var is_saving = false

  // Runs `save`, and holds back its failure until the founder has paused.
  pub fn during(save: fn() fails calls.CallError) {
    @is_saving = true
    on_exit(() => @is_saving = false)
    await save() catch error {
      await until not wait_for_pause.running
      fail error
    }
  }

  task watch_input {
    run while @is_saving

    loop {
      _ = await Window.wait_for_input(false)
      wait_for_pause()
    }
  }

  action wait_for_pause() {
    restart if running

    await sleep(long_enough_pause)
  }
}
