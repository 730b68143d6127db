// Sees that a press which closes a dialog or opens a forest counts once, even if it's repeated.
