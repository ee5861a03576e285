// Stands in for the other processes, where a program in bench/ or test/ runs just one share.

import halo { Choice, Label, Share }

// Gives the share each of the inbox's lists, under the label that its sender would have given it in
// the step that's under way.
pub fn receive_inbox<T: Plain>(
  edit share: Share,
  choice: Choice,
  inbox: [List<T>],
  edit blocks: [List<T>],
) {
  step = share.step else panic("no step has started")
  for number, values in inbox {
    label = Label {
      sender: share.receives[number].sender,
      receiver: share.process,
      step,
      fingerprint: share.fingerprint,
      first_field: choice.first,
    }

    share.receive(label, values, edit blocks)
  }
}
