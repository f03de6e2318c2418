.tray { display: grid; gap: 0.6rem; margin-top: 0.4rem; outline: none }
.bare { padding: 3.5rem 1rem; border: 1px dashed var(--muted-foreground); border-radius: var(--radius); text-align: center; color: var(--muted-foreground) }
.fate { display: grid; gap: 0.4rem; margin-top: 0.9rem; outline: none }
.fate h3 { font-size: 1.1rem }
