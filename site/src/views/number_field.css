form {
  display: grid;
  align-content: start;
  gap: 0.25rem;
}

small {
  margin: 0;
  text-wrap: balance;
}
