.plan-buttons {
  grid-column: 1 / -1;
  justify-content: center;
}

.panel.link-notice {
  display: flex;
  flex-wrap: wrap;
  align-items: center;
  margin-bottom: 1rem;
  padding-block: 0.6rem;
}

p {
  flex: 1 1 16rem;
}

.alert {
  margin: 0 0 1rem;
}
