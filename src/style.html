<style>
  :root {
    color-scheme: light dark;
    --ink: #1c2430; --faint: #55606f; --paper: #fff; --line: #cbd2db; --panel: #eef3f9;
    --accent: #17539c; --bad: #a11d1d; --bad-panel: #fdeeee; --good: #17683a; --good-panel: #ebf7ef;
  }

  @media (prefers-color-scheme: dark) {
    :root {
      --ink: #e6eaf0; --faint: #a5afbd; --paper: #14181e; --line: #3b4452; --panel: #1e2835;
      --accent: #8dbcf7; --bad: #ff9d9d; --bad-panel: #351d1f; --good: #86d9a5; --good-panel: #172b20;
    }
  }

  * { box-sizing: border-box; }

  /* A name or a prefix can be wider than a phone, with nowhere to break. */
  body {
    max-width: 42rem; margin: 0 auto; padding: 1rem 1rem 3rem; overflow-wrap: anywhere;
    font: 1rem/1.5 system-ui, sans-serif; color: var(--ink); background: var(--paper);
  }

  header { color: var(--faint); border-bottom: 1px solid var(--line); padding-bottom: .5rem; }
  h1 { font-size: 1.5rem; line-height: 1.25; }
  h2 { font-size: 1.2rem; margin: 2rem 0 .5rem; }
  h3 { font-size: 1rem; margin: 1rem 0 .5rem; }
  bdi { white-space: pre-wrap; }
  a { color: var(--accent); }

  .notice { padding: .75rem 1rem; border-left: .3rem solid var(--accent); background: var(--panel); }
  .notice[role=alert] { border-color: var(--bad); background: var(--bad-panel); }

  ul { margin: 0; padding: 0; list-style: none; font-size: .95rem; }
  li, th, td { padding: .4rem 0; border-bottom: 1px solid var(--line); }

  /* Each line has its own sign, since a long list's heading is off the screen. */
  .removed li, .added li { position: relative; padding: .4rem .5rem .4rem 1.75rem; }
  .removed li::before, .added li::before { position: absolute; left: .5rem; font-weight: 700; }
  .removed li { font-weight: 600; color: var(--bad); background: var(--bad-panel); }
  .removed li::before { content: "−"; }
  .added li { color: var(--good); background: var(--good-panel); }
  .added li::before { content: "+"; }
  del { text-decoration-thickness: 1px; }
  ins { text-decoration: none; }

  table { width: 100%; border-collapse: collapse; }
  th { text-align: left; font-weight: 400; }
  td { padding-left: 1rem; text-align: right; font-weight: 600; white-space: nowrap; }

  label { display: block; margin: 1rem 0 .25rem; font-weight: 600; }
  input, button { font: inherit; padding: .65rem .9rem; border-radius: .4rem; }
  input { width: 100%; border: 1px solid var(--faint); color: inherit; background: none; }

  .buttons { display: flex; flex-wrap: wrap; gap: .75rem; margin-top: 1.25rem; }

  button {
    flex: 1 1 12rem; font-weight: 600; cursor: pointer;
    border: 2px solid var(--accent); color: var(--accent); background: none;
  }

  button.main { color: var(--paper); background: var(--accent); }
  button.danger { color: var(--bad); border-color: var(--bad); }
</style>
