// What's proved of a share's fingerprint and its bundles. freshness.stet covers its borders.

part of share

// `receive` takes only its own fingerprint, so it refuses the bundles of any other run of the
// setup.
pub proof fn runs_have_their_own_fingerprints(
  grid: Grid,
  processes: Int,
  owners: [Int],
  process: Int,
  run: Int,
  other_process: Int,
  other_run: Int,
) {
  require run < other_run <= run + 9_000_000_000_000_000_000
  claim if Share(grid, processes, owners, process, run) returns ours
      and Share(grid, processes, owners, other_process, other_run) returns theirs {
    ours.fingerprint != theirs.fingerprint
  }
}

// A bundle's `size` is what `start` and `receive` call for in a step with no choice.
pub proof fn sizes_are_for_every_field(share: Share) {
  spec fields = share.grid.fields
  claim every bundle in share.sends { bundle.size == fields * bundle.cell_count }
  claim every bundle in share.receives { bundle.size == fields * bundle.cell_count }

  bundles_allow_choice(share, share.choice)
}

// In the grid's own terms, a process has one bundle for each other that needs its cells, and one
// from each whose cells it needs. Each carries just those cells.
pub proof fn bundles_carry_what_is_needed(share: Share, other: Int, link: Link) {
  claim every bundle in share.sends {
    carry(bundle.messages, link) == share.crosses(link, share.process, bundle.receiver)
  } by {
    bundle_has_its_links(share, bundle, link)
  }

  claim every bundle in share.receives {
    carry(bundle.messages, link) == share.crosses(link, bundle.sender, share.process)
  } by {
    bundle_has_its_links(share, bundle, link)
  }

  claim share.sends.any(bundle => bundle.receiver == other)
    == (other != share.process and any each: Link { share.crosses(each, share.process, other) })
  claim share.receives.any(bundle => bundle.sender == other)
    == (other != share.process and any each: Link { share.crosses(each, other, share.process) })

  prove every bundle in share.sends {
    any each: Link { share.crosses(each, bundle.sender, bundle.receiver) }
  } by {
    message_has_a_link(share, bundle, 0)
  }

  prove every bundle in share.receives {
    any each: Link { share.crosses(each, bundle.sender, bundle.receiver) }
  } by {
    message_has_a_link(share, bundle, 0)
  }

  prove every each: Link {
    if has_link(share.grid, each) and involves(each, share.owners, share.process) {
      any message in share.messages {
        message.sender == each.sender and message.receiver == each.receiver
      }
    }
  } by {
    link_has_a_message(share, each)
  }
}
