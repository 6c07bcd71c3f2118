<!doctype html>
<html lang="en">
<meta charset="utf-8">
<title>Lunch | Menu | Ann&#39;s Café</title>
<nav>
  <a href="/">Home</a>
  <a href="https://maps.example/?q=Ann&#39;s%20Caf%C3%A9&amp;zoom=3">Find us</a>
</nav>
<main>
<h1>Lunch</h1>
<article aria-label="Fish &amp; Chips">
  <h2>Fish &amp; Chips</h2>
  <p>Ready in &lt;10 minutes.</p>
  <footer>
    <a href="/order?dish=Fish%20%26%20Chips">Order for £9.50</a>
  </footer>
</article>
<article aria-label="&quot;Soup&quot;">
  <h2>&quot;Soup&quot;</h2>
  <p>Ask us about it.</p>
  <footer>
    <a href="/order?dish=%22Soup%22">Order for £4.00</a>
  </footer>
</article>
</main>
</html>
