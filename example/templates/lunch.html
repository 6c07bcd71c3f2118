{% extends "menu.html" %}

{% block title %}Lunch | {% parent %}{% endblock %}
{% block heading %}Lunch{% endblock %}

{% block dishes %}
{% for dish in dishes %}
  {% component "components/card.html" title=dish.name %}
  <p>{{ dish.note or "Ask us about it." }}</p>
  {% fill footer %}
    <a href="/order?dish={{ dish.name }}">Order for £{{ dish.price }}</a>
  {% endfill %}
  {% endcomponent %}
{% endfor %}
{% endblock %}
