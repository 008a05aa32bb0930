#wall {
  display: block;
  width: 100%;
  border-radius: 3px;
}
