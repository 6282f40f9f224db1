/* Only the leaves scroll, so the heading stays in reach. */
.book {
  display: flex;
  flex-direction: column;
  gap: 0;
  width: min(64rem, 100vw - 2rem);
  max-width: none;
  height: min(52rem, 100dvh - 2rem);
  max-height: none;
  padding: 0;
  overflow: hidden;
  background: var(--night);
}

header {
  display: grid;
  grid-template: "title tabs count close" / auto 1fr auto auto;
  align-items: center;
  gap: 0 1.5rem;
  margin: 0;
  padding: 0.6rem 1rem;
  border-bottom: 1px solid var(--rule);
}

.tabs { grid-area: tabs; justify-self: start; margin: 0; }
.count { color: var(--muted-foreground); }

h2 {
  margin: 0;
  font: 600 1.6rem var(--font-heading);
  color: transparent;
  background: linear-gradient(90deg, #faf2c4, #fdd83a 55%, #f49f00) text;
}

.leaves { flex: 1; margin: 0; padding: 1rem; overflow-y: auto; overscroll-behavior: contain; scroll-padding: 1rem; }
.entries { display: grid; gap: 0.8rem; container-type: inline-size; outline: none; }
.alert { display: flex; flex-wrap: wrap; align-items: center; justify-content: space-between; gap: 0.5rem; margin: 0; }
.actions { display: flex; align-items: center; gap: 0.3rem; }

@media (max-width: 560px) {
  .book { width: 100vw; height: 100dvh; margin: 0; border: none; border-radius: 0; }
  header { grid-template: "title count close" "tabs tabs tabs" / 1fr auto auto; column-gap: 0.6rem; padding-bottom: 0; }
  .leaves { padding: 0.5rem; }
}
