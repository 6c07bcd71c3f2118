<!doctype html>
<html lang="en">
<meta charset="utf-8">
<title>{% block title %}{{ site.name }}{% endblock %}</title>
<nav>
{% for link in site.links %}
  <a href="{{ link.url }}">{{ link.label }}</a>
{% endfor %}
</nav>
<main>
{% block content %}
{% endblock %}
</main>
</html>
