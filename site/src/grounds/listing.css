[data-standing="Held"] { background: var(--right-wash); color: var(--right); }
[data-standing="Undecided"] { background: var(--doubt-wash); color: var(--doubt); }
