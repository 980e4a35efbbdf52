<!doctype html>
<html lang="en">
<meta charset="utf-8">
<meta name="viewport" content="width=device-width">
<title>Keyframes from timelines</title>
<style>
body { margin: 15vh 1rem; font: 1.1rem system-ui; text-align: center; background: #f4f1ea; }
.cards { display: flex; flex-wrap: wrap; justify-content: center; gap: 1rem; margin-top: 2rem; }
.card { width: 10rem; padding: 3rem 0; border-radius: 1rem; background: #264653; color: white; }

@media (prefers-reduced-motion: no-preference) {
/* animation */
}
</style>
<main>
  <h1 id="title">Keyframes from timelines</h1>
  <p id="subtitle">Think in steps, and get percentages.</p>
  <div class="cards">
    <div class="card">Sequence</div>
    <div class="card">Parallel</div>
    <div class="card">Stagger</div>
  </div>
</main>
</html>
