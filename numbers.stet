// Lists of numbered stories, as the searches for plans and for purchases both use them.

pub spec fn is_ascending(stories: [Size]) -> Bool {
  every j in 0..stories.size {
    every i in 0..j { stories[i] < stories[j] }
  }
}

// Returns the union of two ascending lists.
pub fn merge(left: [Size], right: [Size]) -> List<Size> {
  proved require is_ascending(left) and is_ascending(right)

  claim is_ascending(result)
  claim every story: Size { result.has(story) == (left.has(story) or right.has(story)) }
  claim result.size == left.size + right.size - right.count(story => left.has(story))

  var merged = List<Size>(), at = 0
  merged.reserve(left.size + right.size)
  for done, story in left {
    invariant every each: Size {
      merged.has(each) == (left[..done].has(each) or right[..at].has(each))
    }

    invariant every each in merged { done > 0 and each <= left[done - 1] }
    invariant done == 0 or at == right.size or right[at] > left[done - 1]
    invariant merged.size == done + at - right[..at].count(each => left.has(each))

    while at < right.size and right[at] <= story {
      // Whichever story is pushed next, the list stays in ascending order.
      invariant every each in merged { each < story and (at == right.size or each < right[at]) }
      invariant merged.size == done + at - right[..at].count(each => left.has(each))

      if right[at] < story { merged.push(right[at]) }
      at += 1
    }

    merged.push(story)
  }

  prove right[at..].count(story => left.has(story)) == 0
  merged.extend(right[at..])
  merged
}

// Goes through the books in order, and drops each one whose needed stories are all in others that
// are left. Those stories are numbered below `story_count`.
pub fn without_needless(
  books: [Size],
  story_count: Size,
  needed_from: fn(Size) -> List<Size>,
) -> List<Size> {
  stories = books.map(book => needed_from(book))
  var copies = List.filled(story_count, 0), kept = List<Size>()
  for story in stories.flat_map(each => each) { copies[story] += 1 }
  for at, book in books {
    if stories[at].any(story => copies[story] == 1) {
      kept.push(book)
    } else {
      for story in stories[at] { copies[story] -= 1 }
    }
  }

  kept
}

// For each number below `count`, returns the positions of the items that have it, in order. Given
// books and their stories, that's the books that supply each story.
pub fn inverted<T>(items: [T], count: Size, numbers_of: fn(T) -> [Size]) -> List<List<Size>> {
  claim result.size == count
  claim every number: Size {
    number >= count or every position: Size {
      result[number].has(position)
        == (position < items.size and numbers_of(items[position]).has(number))
    }
  }

  var found = List.filled(count, List<Size>())
  for position, item in items {
    numbers = numbers_of(item)
    for done, number in numbers {
      invariant every each in 0..count {
        every other: Size {
          found[each].has(other)
            == ((other < position and numbers_of(items[other]).has(each))
              or (other == position and numbers[..done].has(each)))
        }
      }

      if found[number].last() != position { found[number].push(position) }
    }
  }

  found
}
