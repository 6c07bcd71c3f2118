{% extends "menu.html" %}

{% block title %}{{ dish.name }} | {% parent %}{% endblock %}
{% block heading %}{{ dish.name }}{% endblock %}

{% block dishes %}
<p>£{{ dish.price }}</p>
{% endblock %}
