.email { anchor-name: --email-column }
.reply { anchor-name: --reply-column }

h2 label { font: inherit; color: inherit }

.paper {
  display: flex;
  flex-direction: column;
  min-height: min(34rem, 100dvh - 10rem);
  border: 1px solid var(--border);
  border-radius: 6px;
  background: var(--paper);
  box-shadow: var(--lift);
}
.paper:has(:global(textarea:focus)) { outline: 2px solid var(--primary-text); outline-offset: -1px }

@media (width < 60rem) {
  .paper { min-height: 0 }
}
