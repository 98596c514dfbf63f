.rolls { display: grid; gap: 0.4rem; justify-items: start }
.roll { display: grid; grid-template-columns: 1fr 1fr auto; gap: 0.4rem; width: 100% }
input, select { width: 100%; min-width: 0 }

.step {
  display: grid;
  grid-template-columns: 4rem 5rem 5rem minmax(0, 1fr);
  gap: 0.3rem 0.5rem;
  align-items: center;
  padding-left: 0.6rem;
  border-left: 3px solid var(--bath);
}

@media (max-width: 34rem) {
  .step select { grid-column: 2 / -1 }
}
