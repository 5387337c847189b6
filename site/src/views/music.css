.parts { display: grid; gap: 0.4rem; outline: none }

.part, .headings {
  display: grid;
  grid-template-columns: minmax(0, 1fr) repeat(3, 3.1rem) 1.6rem;
  align-items: center;
  gap: 0.25rem;
  padding-left: 0.4rem;
  border-left: 3px solid var(--voice, transparent);
}

.headings { font-size: 0.75rem }
.headings span + span { text-align: center }
.part button { grid-area: 1 / 5; justify-self: center }
