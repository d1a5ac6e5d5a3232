.order-list { width: 36rem }
.orders { margin: 0; padding: 0; list-style: none }

li {
  display: grid;
  grid-template-columns: auto 1fr;
  gap: 0.35rem 0.75rem;
  align-items: center;
  margin: 0;
  padding: 0.7rem 0;
  border-top: 1px solid rgb(246 201 76 / 0.14);
}

li button { min-width: 10rem; min-height: 2.6rem }
li p { grid-column: 1 / -1 }
p { margin: 0 }

.best { justify-self: end; font-weight: 400 }
.best.full { color: var(--gold); font-weight: 600 }
.locked { color: #ffb09a }

.order { padding-bottom: 0.7rem; border-bottom: 1px solid rgb(246 201 76 / 0.14); line-height: 1.35 }
.order b { color: var(--gold) }
.strings { margin-top: 0.3rem; font-variant-numeric: tabular-nums; font-weight: 600 }
