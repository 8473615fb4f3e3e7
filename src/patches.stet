// Turns a copy's deviations into a patch, and applies one.

import json { Json }
import ./comparisons { Comparison }
import ./quoting { quoted, quoted_unless_plain }
import ./records { Fields, Value, is_ascending, value_at }

// Replaces the value that was found with the usual one. If that's `:missing`, it removes the field.
// No field may have a default, or JSON that left one out would be read as another correction.
pub data Correction is Json { path: Text, found: Value, usual: Value }

pub Correction is Shown {
  fn text(self) -> Text { "{quoted_unless_plain(@path)}: {@found} -> {@usual}" }
}

// The corrections for a copy, in the order of their paths.
pub data Patch is Json { corrections: List<Correction> }

// The field at this path holds neither the value that was found nor the usual one. It has changed
// since the comparison, or the patch is for another group, so applying it could undo someone's
// work.
pub data Conflict { path: Text }

pub Conflict is Shown {
  fn text(self) -> Text {
    "{quoted(@path)} doesn't hold the value that the patch was made for"
  }
}

// Returns a correction for each of the copy's deviations, and for no other difference.
pub fn patch_for(comparison: Comparison) -> Patch {
  claim result.corrections == deviations_of(comparison)
  claim if is_ascending(comparison.differences.keys()) { is_in_order(result.corrections) }

  corrections = comparison.differences.filter_map((path, difference) => {
    :deviates_from(usual) = difference.reason else return none
    Correction { path, found: difference.value, usual }
  })

  Patch { corrections }
}

pub spec fn deviations_of(comparison: Comparison) -> [Correction] {
  opaque

  claim every correction: Correction {
    result.has(correction) == correction.is_recorded_in(comparison)
  }

  comparison.differences.entry_list().filter_map(entry => {
    if entry.value.reason is :deviates_from(usual) {
      Correction { path: entry.key, found: entry.value.value, usual }
    } else {
      none
    }
  })
}

// Whether their paths are in byte order, with none repeated.
pub spec fn is_in_order(corrections: [Correction]) -> Bool {
  every j in 0..corrections.size {
    every i in 0..j { corrections[i].path < corrections[j].path }
  }
}

pub spec fn Correction.is_recorded_in(self, comparison: Comparison) -> Bool {
  comparison.differences.get(@path) is some(difference)
    and difference.value == @found
    and difference.reason == :deviates_from(@usual)
}

// Makes all of the corrections, or else none of them. Applying a patch twice does no harm.
pub fn Patch.apply(self, edit fields: Fields) fails Conflict {
  claim succeeds == every correction in @corrections { correction.fits(old fields) }
  claim if fails { identical(fields, old fields) }

  // A field is either left alone, or has the usual value that a correction gives for it.
  claim if succeeds {
    every path: Text {
      is_patched_to(path, @corrections, old fields, value_at(fields, path))
    }
  }

  // The fields that stay are in the order that they were in, ahead of any new ones.
  claim keeps_order(old fields, fields)

  if @corrections.first_where(correction => not correction.fits(fields)) is some(misfit) {
    fail Conflict { path: misfit.path }
  }

  // Removing fields one by one would move the last one into each gap.
  var removed = Set<Text>()
  for at, correction in @corrections {
    invariant every path: Text {
      is_patched_to(
        path,
        @corrections[..at],
        old fields,
        if removed.has(path) { :missing } else { value_at(fields, path) },
      )
    }

    invariant (old fields).size <= fields.size
    invariant every i in 0..(old fields).size { fields.key_at(i) == (old fields).key_at(i) }

    match correction.usual {
      :missing => _ = removed.add(correction.path)
      :present(text) => {
        fields[correction.path] = text
        _ = removed.swap_remove(correction.path)
      }
    }
  }

  remove_all(edit fields, removed)
}

fn remove_all(edit fields: Fields, paths: Set<Text>) {
  claim every path: Text {
    value_at(fields, path) == if paths.has(path) { :missing } else { value_at(old fields, path) }
  }

  claim keeps_order(old fields, fields)

  fields.retain((path, _) => not paths.has(path))
}

fn Correction.fits(self, fields: Fields) -> Bool {
  claim result == (value_at(fields, @path) == @found or value_at(fields, @path) == @usual)

  value = value_at(fields, @path)
  value == @found or value == @usual
}

pub spec fn is_patched_to(path: Str, made: [Correction], before: Fields, after: Value) -> Bool {
  if made.all(correction => correction.path != path) {
    after == value_at(before, path)
  } else {
    any correction in made { correction.path == path and correction.usual == after }
  }
}

pub spec fn keeps_order(before: Fields, after: Fields) -> Bool {
  every i in 0..after.size {
    every j in 0..i {
      if before.position(after.key_at(i)) is some(later) {
        before.position(after.key_at(j)) is some(earlier) and earlier < later
      }
    }
  }
}
