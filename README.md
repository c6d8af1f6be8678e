# Follow Whatever Is Rising

A broker whose subscribers are attached to the tags that are suddenly busy. See SPEC.md.
