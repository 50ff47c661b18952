.first-step { width: 100%; max-width: none }
