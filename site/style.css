@import "stet/look";

@palette { color: #7a3b69; gray: warm }

:root {
  --font-heading: "Iowan Old Style", Charter, "Bitstream Charter", Georgia, serif;
  --good: light-dark(#23897d, #4cc2b3);
  --caution: light-dark(#dd9a1c, #f0b849);
  --bad: light-dark(#c9332f, #ff7b72);
  --quiet: light-dark(#9a938f, #857e7a);
  --desk: light-dark(#f7f2ec, #1d1819);
}

h1, h2 { font-family: var(--font-heading) }

.masthead {
  display: flex;
  align-items: center;
  gap: 0.25rem 1rem;
  padding: 0.6rem 1.25rem;
  color: #fff;
  background: linear-gradient(100deg, #2b1a3d, #5a2a55 55%, #8f3a48);
  border-bottom: 3px solid #f2a65a;
}
.masthead h1 { margin: 0; font-size: 1.25rem; font-weight: 500; color: inherit }
.wordmark { display: flex; align-items: center; gap: 0.4rem; font-weight: 650; color: #ffc98f }

.results { display: grid; grid-template-columns: minmax(0, 1fr); gap: 1.25rem; align-content: start; padding: 1.25rem 1.5rem 3rem }

.legend { display: flex; flex-wrap: wrap; justify-content: center; gap: 0.25rem 1.1rem; font-size: 0.8rem; color: var(--muted-foreground) }
.legend > span { display: inline-flex; align-items: center; gap: 0.4rem }
