// The two parts of the page's explanation that a trial can turn off.

pub table Switch | label: Str {
  practice       | "Practice"
  drift          | "Drift"
}

// Without `practice`, finishing a task lowers no threshold. Without `drift`, age doesn't move the
// place where an ant waits.
pub data Switches { practice: Bool = true, drift: Bool = true }

pub fn Switches.is_on(self, switch: Switch) -> Bool {
  match switch {
    :practice => @practice
    :drift => @drift
  }
}

pub fn Switches.flip(edit self, switch: Switch) {
  claim every other: Switch {
    (@is_on(other) == (old self).is_on(other)) == (other != switch)
  }

  match switch {
    :practice => @practice = not @practice
    :drift => @drift = not @drift
  }
}
