/* On a phone, this lets voting_sidebar.css put the votes that are left above the topics. */
@media (width < 56rem) {
  .with-aside { display: flex; flex-direction: column; align-items: stretch }
}
