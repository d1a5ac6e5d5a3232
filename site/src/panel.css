.panel {
  display: flex;
  flex-direction: column;
  gap: 0.8rem;
  padding: 1.1rem 1.25rem;
  border-radius: 14px;
  background: rgb(20 7 4 / 0.55);
  box-shadow: 0 0 0 1px rgb(246 201 76 / 0.2);
  color: #f3e6d0;
}

p { margin: 0 }
em { color: #b5ea7c; font-style: normal; font-weight: 600 }

.tally { display: block; margin: auto 0 0; font-variant-numeric: tabular-nums }
.tally div { display: flex; justify-content: space-between; padding: 0.3rem 0; border-top: 1px solid rgb(246 201 76 / 0.14) }
.tally dt { color: #c9b69b; font-size: inherit }
.tally dd { margin: 0 }

button { min-height: 2.6rem }
progress { width: 100% }
.row button { flex: 1 }
