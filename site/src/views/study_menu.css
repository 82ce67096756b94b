.title {
  max-width: min(14rem, 22vw);
  overflow: hidden;
  white-space: nowrap;
  text-overflow: ellipsis;
}
