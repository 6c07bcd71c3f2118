<article aria-label="{{ title }}">
  <h2>{{ title }}</h2>
  {% slot %}
  {% endslot %}
  {% if filled.footer %}
  <footer>
  {% slot footer %}
  {% endslot %}
  </footer>
  {% endif %}
</article>
